// Exercises that an earlier release saved.
import test_tabs { css }
import server/private_rows { Private }
import server/scenarios
import ../share/exercise { Stage }
import ./authoring { Design }
import ./exercises
import ./main { play_on }
import ./state { Exercise, State }
import ./helpers/lines { as_it_is, line_named, mill_lane }
import ./helpers/screens { losses_shown, table_rows }
import ./helpers/searches { work }
import ./helpers/users { joined, signed_in }

// Each has its stage's name as its id.
fn add_old_lines(edit db: State) {
  Design { title, report, points, broken, .. } = line_named(["Pole 7", "Pole  7"])
  for stage in Stage.all {
    db.exercises.put(stage.name, Exercise { title, report, points, stage })
    db.breaks.put(stage.name, Private(stage.name, broken))
  }
}

test "an old line whose names look alike can be opened, worked and reviewed"
    with scenarios, test_tabs {
  play_on(add_old_lines, () => {
    (ines, ann) = (signed_in("admin"), joined("ann"))
    ines.send(Server.authoring.open(as_it_is(ines, "draft")))
    for id in ["draft", "open"] {
      work(ann, id, [0, 1], named: 1)
      expect ann.open_tab("/exercises/{id}").is_visible("Full credit")
      ines.send(Server.authoring.close(id))
    }
  })
}

test "an old line whose names look alike can be copied, by renaming one" with scenarios, test_tabs {
  play_on(add_old_lines, () => {
    ines = signed_in("admin")
    tab = ines.open_tab("/exercises/closed")
    tab.click("Make a copy")
    tab.click("Save draft")
    expect tab.screen().contains("Give each point a different name")
    tab.type("Name of point 2", "Pole 8")
    tab.click("Save draft")
    expect tab.texts(css("h1")) == ["Mill Lane Draft"]
    expect tab.is_visible("The break is in stretch B, between Pole 7 and Pole 8.")
    expect ines.send(Server.exercises.list()).size == 4
  })
}

test "an exercise that was saved with no ranking goes by minutes spent, and shows losses"
    with scenarios, test_tabs {
  play_on(
    db => {
      db.exercises.put("old", Exercise {
        title: "Mill Lane",
        report: "",
        points: mill_lane().points,
        stage: :open,
      })

      db.breaks.put("old", Private("old", Size(3)))
    },
    () => {
      (ann, bob) = (joined("ann"), joined("bob"))
      work(ann, "old", [3, 1, 2], named: 3)
      work(bob, "old", [3, 2], named: 3)
      office = signed_in("admin").open_tab("/exercises/old")
      expect office.is_visible("Ranked by minutes spent")
      expect table_rows(office, within: "#comparison") == [
        "bob bob@example.com | 1 | Full credit | 2 | 0 min | 34 min | 13.0 min",
        "ann ann@example.com | 2 | Full credit | 3 | 0 min | 42 min | 0.0 min",
      ]
      expect losses_shown(bob.open_tab("/exercises/old"))
        == ["Best choice", "Lost 13.0 min: P2 was best"]
    },
  )
}
