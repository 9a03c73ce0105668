// The figures on the cards of the Exercises list.
import calls { Edit }
import test_tabs { css }
import server/scenarios { kill, start, wait }
import ../share/exercise { Ranking }
import ../share/line { points_costing }
import ./authoring { Design }
import ./exercises
import ./main { play }
import ./helpers/lines { longest_line, mill_lane, opened }
import ./helpers/screens { cards, fits }
import ./helpers/searches { work, work_as_a_class }
import ./helpers/users { joined, signed_in }

test "the list has a trainee's own progress, and the class's for an instructor"
    with scenarios, test_tabs {
  play(() => {
    (ines, ann, bo) = (signed_in("admin"), joined("ann"), joined("bo"))
    ids = List.filled_by(3, _ => opened(ines, mill_lane()))
    _ = ines.send(Server.authoring.create(mill_lane()))
    work(ann, ids[0], [2, 3], named: 3)
    work(ann, ids[1], [0, 1])
    work(bo, ids[1], [4], named: 1)
    ines.send(Server.authoring.close(ids[0]))

    tab = ann.open_tab("/")
    expect tab.texts(css("h2")) == ["Open", "Closed"]
    expect tab.texts(css(".progress > *"))
      == ["Not started", "Still working", "12 min", "Full credit", "34 min", "8 min under"]
    expect not tab.is_visible("New exercise")

    office = ines.open_tab("/")
    expect office.texts(css("h2")) == ["Open", "Draft", "Closed"]
    expect office.texts(css(".progress > *")) == [
      "Nobody has started",
      "2 started, 1 diagnosed",
      "Hidden from trainees",
      "1 started, 1 diagnosed",
    ]
  })
}

test "a draft's par follows its saved line and break" with scenarios, test_tabs {
  play(() => {
    ines = signed_in("admin")
    var saved = mill_lane(ranking: each(:minutes_spent, :method))
    id = ines.send(Server.authoring.create(saved))
    tab = ines.open_tab("/")
    expect cards(tab) == ["5 test points · Par 42 min | Hidden from trainees"]
    for (design, par) in [
      (Design { ..saved, broken: 0 }, 14),
      (Design { ..saved, broken: 5 }, 18),
      (Design { ..saved, points: points_costing([4, 8, 20, 2, 16]) }, 30),
    ] {
      saved = ines.send(Server.authoring.update(id, Edit.of(saved, design)))
      wait(5s)
      expect cards(tab) == ["5 test points · Par {par} min | Hidden from trainees"]
    }
  })
}

// Has a new trainee test these points and name a stretch, and returns their cards.
fn cards_after(name: Str, id: Str, points: [Size], named: Size) -> List<Text> {
  trainee = joined(name)
  work(trainee, id, points, named: named)
  cards(trainee.open_tab("/"))
}

const heading = "5 test points · Par 42 min"

test "under Minutes spent, only full credit is measured against par" with scenarios, test_tabs {
  play(() => {
    ines = signed_in("admin")
    id = opened(ines, mill_lane())
    expect cards_after("ann", id, [3, 1, 2], 3) == ["{heading} | Full credit | 42 min | On par"]
    expect cards_after("bob", id, [3, 2], 3) == ["{heading} | Full credit | 34 min | 8 min under"]
    expect cards_after("di", id, [2, 0, 3, 4], 3)
      == ["{heading} | Full credit | 54 min | 12 min over"]
    expect cards(ines.open_tab("/")) == ["{heading} | 3 started, 3 diagnosed"]
    expect cards_after("ed", id, [2], 3) == ["{heading} | Lucky guess | 32 min"]
    expect cards_after("flo", id, [0], 1) == ["{heading} | Wrong stretch | 4 min"]

    gus = joined("gus")
    work(gus, id, [3, 2])
    ines.send(Server.authoring.close(id))
    expect cards(gus.open_tab("/")) == ["{heading} | Unfinished | 34 min"]
  })
}

test "under Method, a card shows minutes lost, whatever the diagnosis" with scenarios, test_tabs {
  play(() => {
    ines = signed_in("admin")
    id = opened(ines, mill_lane(ranking: :method))
    expect cards_after("ann", id, [3, 1, 2], 3)
      == ["{heading} | Full credit | 42 min | 0.0 min lost"]
    expect cards_after("bob", id, [3, 2], 3) == ["{heading} | Full credit | 34 min | 13.0 min lost"]
    expect cards_after("di", id, [2, 0, 3, 4], 3)
      == ["{heading} | Full credit | 54 min | 38.4 min lost"]
    expect cards_after("ed", id, [2], 3) == ["{heading} | Lucky guess | 32 min | 18.4 min lost"]
    expect cards_after("flo", id, [0], 1) == ["{heading} | Wrong stretch | 4 min | 1.0 min lost"]
    expect cards_after("ivy", id, [], 3) == ["{heading} | Lucky guess | 0 min | 0.0 min lost"]
    expect cards(ines.open_tab("/")) == ["{heading} | 6 started, 6 diagnosed"]
  })
}

test "a closed Method exercise shows an unfinished search's loss, before and after a restart"
    with scenarios, test_tabs {
  play(() => {
    (ines, gus, hal) = (signed_in("admin"), joined("gus"), joined("hal"))
    id = opened(ines, mill_lane(ranking: :method))
    work(gus, id, [2])
    ines.send(Server.authoring.close(id))
    if each(false, true) {
      kill()
      start([])
    }

    expect cards(gus.open_tab("/")) == ["{heading} | Unfinished | 32 min | 18.4 min lost"]
    expect cards(hal.open_tab("/")) == ["{heading} | Not started"]
  })
}

test "the costliest search's figures all fit on a phone" with scenarios, test_tabs {
  set_time_limit(2m)
  play(() => {
    (ranking, measure) =
      each((Ranking.method, "9462.9 min lost"), (Ranking.minutes_spent, "7680 min over"))
    id = opened(signed_in("admin"), longest_line(0, minutes: 480, ranking: ranking))
    ann = joined("ann")
    work(ann, id, List.filled_by(20, point => point), named: 0)
    tab = ann.open_tab("/")
    for width in [390, 320] {
      tab.resize(width, 800)
      expect cards(tab) == ["20 test points · Par 1920 min | Full credit | 9600 min | {measure}"]
      expect fits(tab, ".cards :is(li, .body, small, .progress, .progress > *)", F64(width))
    }
  })
}

// Par would be 14 minutes with the break in B, 42 in D and 18 in F.
test "a trainee's card has no par or loss until their review" with scenarios, test_tabs {
  play(() => {
    (ines, gus) = (signed_in("admin"), joined("gus"))
    id = opened(ines, mill_lane(ranking: each(:minutes_spent, :method)))
    work(joined("ann"), id, [3, 2], named: 3)
    tab = gus.open_tab("/")
    expect cards(tab) == ["5 test points | Not started"]
    work(gus, id, [0])
    wait(5s)
    expect cards(tab) == ["5 test points | Still working | 4 min"]
    expect gus.send(Server.exercises.list()).map(it => (it.par_minutes, it.progress))
      == [(none, :own(:working, 4, none))]

    if each(false, true) {
      work(gus, id, [], named: 1)
    } else {
      ines.send(Server.authoring.close(id))
    }

    wait(5s)
    expect tab.texts(css(".cards small")) == [heading]
  })
}

test "a Method copy with the same costs and a new break has its own par, and opens with no warning"
    with scenarios, test_tabs {
  play(() => {
    ines = signed_in("admin")
    id = opened(ines, mill_lane(ranking: :method))
    _ = work_as_a_class(id)
    tab = ines.open_tab("/exercises/{id}")
    for button in ["Make a copy", "Stretch B", "Save draft", "Exercises"] { tab.click(button) }
    expect tab.texts(css(".cards small"))
      == ["5 test points · Par 42 min", "5 test points · Par 14 min"]
    tab.click(css(".cards:last-of-type a"))
    tab.click("Open to trainees")
    expect tab.texts(css("dialog p"))
      == ["After that, its line, its costs, its break and its ranking can't be changed."]
    tab.click("Open it")
    expect ines.send(Server.exercises.list()).map(it => it.stage) == [:open, :open]
  })
}
