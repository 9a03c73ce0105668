import calls { Edit }
import test_tabs { BrowserTab, css, open_tab }
import server/scenarios { anonymous, becomes_true, kill, start, wait }
import ../share/line { points_costing }
import ./authoring { Design }
import ./main { play }
import ./people
import ./helpers/lines { longest_line, mill_lane, opened }
import ./helpers/screens { cards, fits }
import ./helpers/searches { test_on_page, work, work_as_a_class }
import ./helpers/users { invited, join_by_form, joined, signed_in }

test "a new trainee has no exercises yet, and a visitor can't ask" with scenarios, test_tabs {
  play(() => {
    tab = open_tab("/")
    join_by_form(tab, "ann")
    expect tab.is_visible("No faults have been reported")
    tab.click("Account")
    tab.click("Sign out")
    expect tab.is_visible("Sign in")
    expect anonymous().send(Server.exercises.list()) fails e and e.kind is :signed_out
  })
}

test "each link in the navigation leads to its screen" with scenarios, test_tabs {
  play(() => {
    tab = signed_in("admin").open_tab("/")
    for screen in ["Standings", "People", "Exercises"] {
      tab.click(screen)
      expect tab.texts(css("nav [aria-current], h1")) == [screen, screen]
    }
  })
}

test "an instructor sees the line, its costs and its break" with scenarios, test_tabs {
  play(() => {
    ines = signed_in("admin")
    (broken, letter, place) =
      each((0, "A", "the exchange and P1"), (3, "D", "P3 and P4"), (5, "F", "P5 and the house"))
    _ = ines.send(Server.authoring.create(mill_lane(broken: broken)))
    tab = ines.open_tab("/")
    tab.click("Mill Lane")
    expect tab.texts(css(".stop b")) == ["Exchange", "P1", "P2", "P3", "P4", "P5", "House"]
    expect tab.texts(css(".detail")) == ["4 min", "8 min", "32 min", "2 min", "16 min"]
    expect tab.texts(css(".broken .tag")) == [letter]
    expect tab.is_visible("The break is in stretch {letter}, between {place}.")
  })
}

test "the list has a trainee's own progress, and the class's for an instructor"
    with scenarios, test_tabs {
  play(() => {
    (ines, ann, bo) = (signed_in("admin"), joined("ann"), joined("bo"))
    ids = List.filled_by(3, _ => opened(ines, mill_lane()))
    _ = ines.send(Server.authoring.create(mill_lane()))
    work(ann, ids[0], [2, 3], named: 3)
    work(ann, ids[1], [0, 1])
    work(bo, ids[1], [4], named: 1)
    ines.send(Server.authoring.close(ids[0]))

    tab = ann.open_tab("/")
    expect tab.texts(css("h2")) == ["Open", "Closed"]
    expect tab.texts(css(".progress > *"))
      == ["Not started", "Still working", "12 min", "Full credit", "34 min", "8 min under"]
    expect not tab.is_visible("New exercise")

    office = ines.open_tab("/")
    expect office.texts(css("h2")) == ["Open", "Draft", "Closed"]
    expect office.texts(css(".progress > *")) == [
      "Nobody has started",
      "2 started, 1 diagnosed",
      "Hidden from trainees",
      "1 started, 1 diagnosed",
    ]
  })
}

// ## The figures on a card

test "a draft's par follows its saved line and break" with scenarios, test_tabs {
  play(() => {
    ines = signed_in("admin")
    var saved = mill_lane(ranking: each(:minutes_spent, :method))
    id = ines.send(Server.authoring.create(saved))
    tab = ines.open_tab("/")
    expect cards(tab) == ["5 test points · Par 42 min | Hidden from trainees"]
    for (design, par) in [
      (Design { ..saved, broken: 0 }, 14),
      (Design { ..saved, broken: 5 }, 18),
      (Design { ..saved, points: points_costing([4, 8, 20, 2, 16]) }, 30),
    ] {
      saved = ines.send(Server.authoring.update(id, Edit.of(saved, design)))
      wait(5s)
      expect cards(tab) == ["5 test points · Par {par} min | Hidden from trainees"]
    }
  })
}

// Has a new trainee test these points and name a stretch, and returns their cards.
fn cards_after(name: Str, id: Str, points: [Size], named: Size) -> List<Text> {
  trainee = joined(name)
  work(trainee, id, points, named: named)
  cards(trainee.open_tab("/"))
}

const heading = "5 test points · Par 42 min"

test "under Minutes spent, only full credit is measured against par" with scenarios, test_tabs {
  play(() => {
    ines = signed_in("admin")
    id = opened(ines, mill_lane())
    expect cards_after("ann", id, [3, 1, 2], 3) == ["{heading} | Full credit | 42 min | On par"]
    expect cards_after("bob", id, [3, 2], 3) == ["{heading} | Full credit | 34 min | 8 min under"]
    expect cards_after("di", id, [2, 0, 3, 4], 3)
      == ["{heading} | Full credit | 54 min | 12 min over"]
    expect cards(ines.open_tab("/")) == ["{heading} | 3 started, 3 diagnosed"]
    expect cards_after("ed", id, [2], 3) == ["{heading} | Lucky guess | 32 min"]
    expect cards_after("flo", id, [0], 1) == ["{heading} | Wrong stretch | 4 min"]

    gus = joined("gus")
    work(gus, id, [3, 2])
    ines.send(Server.authoring.close(id))
    expect cards(gus.open_tab("/")) == ["{heading} | Unfinished | 34 min"]
  })
}

test "under Method, a card shows minutes lost, whatever the diagnosis" with scenarios, test_tabs {
  play(() => {
    ines = signed_in("admin")
    id = opened(ines, mill_lane(ranking: :method))
    expect cards_after("ann", id, [3, 1, 2], 3)
      == ["{heading} | Full credit | 42 min | 0.0 min lost"]
    expect cards_after("bob", id, [3, 2], 3) == ["{heading} | Full credit | 34 min | 13.0 min lost"]
    expect cards_after("di", id, [2, 0, 3, 4], 3)
      == ["{heading} | Full credit | 54 min | 38.4 min lost"]
    expect cards_after("ed", id, [2], 3) == ["{heading} | Lucky guess | 32 min | 18.4 min lost"]
    expect cards_after("flo", id, [0], 1) == ["{heading} | Wrong stretch | 4 min | 1.0 min lost"]
    expect cards_after("ivy", id, [], 3) == ["{heading} | Lucky guess | 0 min | 0.0 min lost"]
    expect cards(ines.open_tab("/")) == ["{heading} | 6 started, 6 diagnosed"]
  })
}

test "a closed Method exercise shows an unfinished search's loss, before and after a restart"
    with scenarios, test_tabs {
  play(() => {
    (ines, gus, hal) = (signed_in("admin"), joined("gus"), joined("hal"))
    id = opened(ines, mill_lane(ranking: :method))
    work(gus, id, [2])
    ines.send(Server.authoring.close(id))
    if each(false, true) {
      kill()
      start([])
    }

    expect cards(gus.open_tab("/")) == ["{heading} | Unfinished | 32 min | 18.4 min lost"]
    expect cards(hal.open_tab("/")) == ["{heading} | Not started"]
  })
}

test "the costliest search's figures all fit on a phone" with scenarios, test_tabs {
  set_time_limit(2m)
  play(() => {
    (ranking, measure) =
      each((Ranking.method, "9462.9 min lost"), (Ranking.minutes_spent, "7680 min over"))
    id = opened(signed_in("admin"), longest_line(0, minutes: 480, ranking: ranking))
    ann = joined("ann")
    work(ann, id, List.filled_by(20, point => point), named: 0)
    tab = ann.open_tab("/")
    for width in [390, 320] {
      tab.resize(width, 800)
      expect cards(tab) == ["20 test points · Par 1920 min | Full credit | 9600 min | {measure}"]
      expect fits(tab, ".cards :is(li, .body, small, .progress, .progress > *)", F64(width))
    }
  })
}

// Par would be 14 minutes with the break in B, 42 in D and 18 in F.
test "a trainee's card has no par or loss until their review" with scenarios, test_tabs {
  play(() => {
    (ines, gus) = (signed_in("admin"), joined("gus"))
    id = opened(ines, mill_lane(ranking: each(:minutes_spent, :method)))
    work(joined("ann"), id, [3, 2], named: 3)
    tab = gus.open_tab("/")
    expect cards(tab) == ["5 test points | Not started"]
    work(gus, id, [0])
    wait(5s)
    expect cards(tab) == ["5 test points | Still working | 4 min"]
    expect gus.send(Server.exercises.list()).map(it => (it.par_minutes, it.progress))
      == [(none, :own(:working, 4, none))]

    if each(false, true) {
      work(gus, id, [], named: 1)
    } else {
      ines.send(Server.authoring.close(id))
    }

    wait(5s)
    expect tab.texts(css(".cards small")) == [heading]
  })
}

test "a Method copy with the same costs and a new break has its own par, and opens with no warning"
    with scenarios, test_tabs {
  play(() => {
    ines = signed_in("admin")
    id = opened(ines, mill_lane(ranking: :method))
    _ = work_as_a_class(id)
    tab = ines.open_tab("/exercises/{id}")
    for button in ["Make a copy", "Stretch B", "Save draft", "Exercises"] { tab.click(button) }
    expect tab.texts(css(".cards small"))
      == ["5 test points · Par 42 min", "5 test points · Par 14 min"]
    tab.click(css(".cards:last-of-type a"))
    tab.click("Open to trainees")
    expect tab.texts(css("dialog p"))
      == ["After that, its line, its costs, its break and its ranking can't be changed."]
    tab.click("Open it")
    expect ines.send(Server.exercises.list()).map(it => it.stage) == [:open, :open]
  })
}

// ## Where a long line is scrolled to

// Whether this part of the drawing shows without any sideways scrolling.
fn is_in_sight(tab: BrowserTab, selector: Str) -> Bool {
  (frame, part) = (tab.bounding_box(css(".diagram")), tab.bounding_box(css(selector)))
  frame.x <= part.x
    and part.x + part.width <= frame.x + frame.width
    and not tab.overflows_horizontally(css("html"))
}

const exchange = ".stop:first-child"

fn scroll_line(tab: BrowserTab, pixels: F64) { tab.scroll_by(css(".diagram"), pixels, 0.0) }

test "a break near the house is in sight, once it may be known" with scenarios, test_tabs {
  set_time_limit(2m)
  play(() => {
    ines = signed_in("admin")
    id = opened(ines, longest_line(18))
    tab = joined("ann").open_tab("/exercises/{id}")
    expect is_in_sight(tab, exchange)
    for number in [10, 15, 18, 19] { test_on_page(tab, "P{number}, 5 min") }
    for button in ["Stretch S", "Name this stretch", "That's my diagnosis"] { tab.click(button) }
    expect tab.is_visible("Full credit") and is_in_sight(tab, ".broken")

    office = ines.open_tab("/exercises/{id}")
    expect is_in_sight(office, ".broken")
    for link in ["ann", "All results", "Make a copy"] {
      office.click(link)
      expect is_in_sight(office, ".broken")
    }

    office.visit("/exercises/{id}")
    scroll_line(office, -2000.0)
    work(joined("bob"), id, [0])
    expect becomes_true(15s, () => office.is_visible("bob")) and is_in_sight(office, exchange)
  })
}

test "every drawing opens with its break in sight, wherever that is" with scenarios, test_tabs {
  set_time_limit(5m)
  play(() => {
    (ines, (ann, ann_id)) = (signed_in("admin"), invited("ann"))
    (office, tab) = (ines.open_tab("/"), ann.open_tab("/"))

    // The narrowest window that scrolls ends near stretch G, and the usual one near N.
    cases: List<(Int, Size)> = [(641, 0), (641, 6), (641, 20), (1280, 12), (1280, 13), (1280, 20)]
    for (width, broken) in cases {
      for window in [office, tab] { window.resize(width, 800) }
      id = opened(ines, longest_line(broken))
      draft_id = ines.send(Server.authoring.create(longest_line(broken)))
      work(ann, id, [0])
      for path in [id, "{id}/trainees/{ann_id}", "{id}/copy", draft_id, "{draft_id}/edit"] {
        office.visit("/exercises/{path}")
        expect is_in_sight(office, ".broken")
      }

      tab.visit("/exercises/{id}")
      ines.send(Server.authoring.close(id))
      expect becomes_true(15s, () => tab.is_visible("Unfinished")) and is_in_sight(tab, ".broken")
    }
  })
}

test "the page never scrolls down to the break" with scenarios, test_tabs {
  set_time_limit(2m)
  play(() => {
    (ines, (ann, ann_id)) = (signed_in("admin"), invited("ann"))
    (id, draft_id) =
      (opened(ines, longest_line(18)), ines.send(Server.authoring.create(longest_line(18))))
    work(ann, id, [0], named: 18)
    for (client, path) in [
      (ann, id),
      (ines, id),
      (ines, "{id}/trainees/{ann_id}"),
      (ines, "{draft_id}/edit"),
    ] {
      tab = client.open_tab("/")
      tab.resize(390, 800)
      tab.visit("/exercises/{path}")
      expect tab.bounding_box(css("h1")).y > 0.0 and tab.bounding_box(css(".broken")).y > 800.0
    }
  })
}

test "the editor opens on a break that hasn't been saved yet" with scenarios, test_tabs {
  set_time_limit(2m)
  play(() => {
    ines = signed_in("admin")
    tab = ines.open_tab("/exercises/{ines.send(Server.authoring.create(longest_line(20)))}/edit")
    for letter in ["A", "R"] {
      tab.click("Stretch {letter}")
      tab.reload()
      expect tab.texts(css(".broken .tag")) == [letter] and is_in_sight(tab, ".broken")
    }
  })
}

test "no live update moves a drawing that its reader has scrolled" with scenarios, test_tabs {
  set_time_limit(2m)
  play(() => {
    (ines, (ann, ann_id)) = (signed_in("admin"), invited("ann"))
    (id, draft_id) =
      (opened(ines, longest_line(18)), ines.send(Server.authoring.create(longest_line(0))))
    work(ann, id, [0])
    tabs = [id, "{id}/trainees/{ann_id}", draft_id, "{draft_id}/edit"].map(
      path => ines.open_tab("/exercises/{path}")
    )

    // On the draft, a reader who goes all the way back ends up just where it opened.
    back = each(-2000.0, -500.0)
    for tab in tabs {
      scroll_line(tab, 2000.0)
      scroll_line(tab, back)
    }

    before = tabs.map(tab => (tab.screen(), tab.bounding_box(css(exchange)).x))
    work(ann, id, [19], named: 5)
    ines.send(Server.authoring.close(id))
    _ = ines.send(Server.authoring.update(draft_id, Edit.of(longest_line(0), longest_line(20))))
    wait(5s)
    for i, (screen, x) in before {
      expect tabs[i].screen() != screen and tabs[i].bounding_box(css(exchange)).x == x
    }
  })
}

// Ann's tab has been scrolled to the break, since she begins as an instructor.
test "a working trainee's screen is the same wherever the break is" with scenarios, test_tabs {
  set_time_limit(2m)
  play(() => {
    (ines, (ann, ann_id)) = (signed_in("admin"), invited("ann"))
    breaks: List<Size> = [1, 14, 20]
    sights = breaks.map(broken => {
      ines.send(Server.people.set_role(ann_id, :instructor))
      tab = ann.open_tab("/exercises/{opened(ines, longest_line(broken))}")
      ines.send(Server.people.set_role(ann_id, :trainee))
      wait(5s)
      expect tab.is_visible("Name this stretch") and is_in_sight(tab, exchange)
      test_on_page(tab, "P1, 5 min")
      tab.reload()
      expect is_in_sight(tab, exchange)
      (tab.screen().replace(tab.address(), ""), tab.bounding_boxes(css(".stretch")))
    })

    expect sights.all(sight => sight == sights[0])
  })
}
