// Laying out a line, and copying one.
import test_tabs { css }
import server/scenarios
import ./exercises
import ./main { play }
import ./helpers/editor { copy_in_editor }
import ./helpers/lines { as_it_is, mill_lane, opened }
import ./helpers/users { joined, signed_in }

test "a line needs its break on it, and points that can be told apart" {
  check_design(mill_lane(broken: each(0, 5)))
  expect check_design(mill_lane(broken: 6)) fails e and e.message.contains("Hide the break")

  var twins = mill_lane()
  twins.points[1].name = "p1"
  expect check_design(twins) fails e and e.message.contains("a different name")
  twins.points[1].id = 0
  expect check_design(twins) fails e and e.message.contains("twice")
}

test "a trainee can't read a design, or make any change to an exercise" with scenarios {
  play(() => {
    (ines, ann) = (signed_in("admin"), joined("ann"))
    id = opened(ines, mill_lane())
    seen = as_it_is(ines, id)
    replies = [
      ann.post_call(Server.authoring.one(id)),
      ann.post_call(Server.authoring.known_from(id)),
      ann.post_call(Server.authoring.create(mill_lane())),
      ann.post_call(Server.authoring.update(id, Edit.of(mill_lane(), mill_lane()))),
      ann.post_call(Server.authoring.open(seen)),
      ann.post_call(Server.authoring.close(id)),
      ann.post_call(Server.authoring.delete(seen)),
    ]
    expect replies.all(reply => reply.status() == 403)
  })
}

// ## Through the page

test "an instructor lays out a line, hides the break, opens it and closes it"
    with scenarios, test_tabs {
  play(() => {
    tab = signed_in("admin").open_tab("/new")
    tab.type("Title", "Mill Lane")
    tab.click("Save draft")
    expect tab.screen().contains("A line has 1 to 20 test points.")
    for i, name in ["Corner", "Gate"] {
      tab.click("Add a point")
      tab.type("Name of point {i + 1}", name)
      tab.type("Minutes at point {i + 1}", "{i * 7}")
    }

    tab.click("Save draft")
    expect tab.is_visible("Enter 1 to 480 minutes.")
    tab.type("Minutes at point 1", "15")
    tab.click("Save draft")
    expect tab.address() == "/new" and tab.is_visible("This is required.")  // There's no break yet.

    tab.click("Stretch B")
    tab.click("Save draft")
    expect tab.is_visible("The break is in stretch B, between Corner and Gate.")
    expect tab.texts(css(".detail")) == ["15 min", "7 min"]
    expect tab.is_visible("Ranked by minutes spent")

    tab.click("Open to trainees")
    tab.click("Open it")
    expect tab.texts(css("h1")) == ["Mill Lane Open"] and not tab.is_visible("Edit")
    tab.click("Close exercise")
    tab.click("Close it")
    expect tab.texts(css("h1")) == ["Mill Lane Closed"]
  })
}

test "a template's points can be put in another order" with scenarios, test_tabs {
  play(() => {
    tab = signed_in("admin").open_tab("/new")
    tab.click("Start from Short drop")
    tab.click("Move Street cabinet")
    tab.press("down")
    tab.press("enter")
    expect tab.texts(css(".stop b"))
      == ["Exchange", "Corner pole", "Street cabinet", "Garden pedestal", "House"]
    expect tab.value("Minutes at point 1") == "25"
  })
}

test "removing a point leaves the break where it was" with scenarios, test_tabs {
  play(() => {
    ines = signed_in("admin")
    tab = ines.open_tab("/exercises/{ines.send(Server.authoring.create(mill_lane()))}/edit")
    (number, place) =
      each((1, "C, between P3 and P4"), (3, "C, between P2 and P4"), (4, "D, between P3 and P5"))
    tab.click("Remove point {number}")
    tab.click("Save draft")
    expect tab.is_visible("The break is in stretch {place}.")
  })
}

test "a copy is a draft of its own, which can be changed and deleted" with scenarios, test_tabs {
  play(() => {
    ines = signed_in("admin")
    id = opened(ines, mill_lane())
    tab = ines.open_tab("/exercises/{id}")
    tab.click("Make a copy")
    tab.click("Stretch A")
    tab.click("Save draft")
    expect tab.texts(css("h1")) == ["Mill Lane Draft"]
    expect as_it_is(ines, id).value.design == mill_lane()
    tab.click("Delete")
    tab.click("Delete it")
    expect tab.address() == "/" and ines.send(Server.exercises.list()).map(it => it.id) == [id]
  })
}

test "a copy that's canceled stays as a draft, just as it was made" with scenarios, test_tabs {
  play(() => {
    ines = signed_in("admin")
    id = opened(ines, mill_lane())
    tab = copy_in_editor(ines, id)
    tab.type("Title", "Other")
    tab.click("Cancel")
    expect tab.address() != "/exercises/{id}" and tab.texts(css("h1")) == ["Mill Lane Draft"]
    expect tab.is_visible("The break is in stretch D, between P3 and P4.")
    expect as_it_is(ines, id).value.stage == :open
  })
}

test "a trainee gets no form at any editor's address, and no draft at its own"
    with scenarios, test_tabs {
  play(() => {
    id = signed_in("admin").send(Server.authoring.create(mill_lane()))
    tab = joined("ann").open_tab("/")
    cases: List<(Text, Text)> = [
      ("/new", "Only an instructor can lay out an exercise."),
      ("/exercises/{id}/edit", "You don't have permission to do that."),
      ("/exercises/{id}/copy", "You don't have permission to do that."),
      ("/exercises/{id}", "That exercise isn't here. It may have been deleted."),
    ]
    for (address, refusal) in cases {
      tab.visit(address)
      expect tab.is_visible(refusal) and tab.count(css("form")) == 0
    }
  })
}
