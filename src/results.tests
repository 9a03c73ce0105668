import test_tabs { BrowserTab, css }
import server/scenarios { TestClient, becomes_true }
import ../share/line { points_costing }
import ./authoring { Design }
import ./main { play }
import ./people
import ./standings
import ./helpers/lines { as_it_is, longest_line, mill_lane, opened }
import ./helpers/screens { fits, table_rows, teaching }
import ./helpers/searches { work, work_as_a_class }
import ./helpers/users { id_of, invited, joined, signed_in }

test "the quickest full credit comes first, ahead of any quicker guess" with scenarios, test_tabs {
  play(() => {
    ines = signed_in("admin")
    id = opened(ines, mill_lane())
    work(joined("ann"), id, [3, 4, 2], named: 3)
    work(joined("bo"), id, [], named: 3)
    work(joined("cy"), id, [2, 3], named: 3)
    work(joined("di"), id, [3, 2], named: 3)
    work(joined("ed"), id, [3], named: 0)
    work(joined("flo"), id, [0])
    work(joined("gus"), opened(ines, mill_lane()), [1])

    tab = ines.open_tab("/exercises/{id}")
    expect table_rows(tab, within: "#comparison") == [
      "cy cy@example.com | 1 | Full credit | 2 | 0 min | 34 min | 18.4 min",
      "di di@example.com | 1 | Full credit | 2 | 0 min | 34 min | 13.0 min",
      "ann ann@example.com | 3 | Full credit | 3 | 16 min | 50 min | 29.0 min",
      "bo bo@example.com | Lucky guess | 0 | 0 min | 0 min | 0.0 min",
      "ed ed@example.com | Wrong stretch | 1 | 0 min | 2 min | 0.0 min",
      "flo flo@example.com | Still working | 1 | 0 min | 4 min | 1.0 min",
    ]
    expect tab.texts(css(".stats dd:not(.muted)")) == ["3", "34 min", "39 min", "42 min"]
    expect tab.is_visible("of 6 who started")
    expect tab.texts(css(".detail > *")).join(", ")
      == "4 min, 1 tested, 8 min, 32 min, 3 tested, 2 min, 4 tested, 16 min, 1 tested"

    // Ann's 50 minutes fill the width.
    for (part, share) in [("useful", "68%"), ("wasted", "32%"), ("par", "84%")] {
      expect tab.attribute(css("tbody tr:nth-child(3) .{part}"), "style")?.contains(share) == true
    }
  })
}

test "an instructor follows a search as it happens, and can no longer delete it"
    with scenarios, test_tabs {
  play(() => {
    (ines, ann) = (signed_in("admin"), joined("ann"))
    id = opened(ines, mill_lane())
    tab = ines.open_tab("/exercises/{id}")
    expect tab.screen().contains("Nobody has started yet") and tab.is_visible("Delete")
    work(ann, id, [1, 0])
    expect becomes_true(15s, () => tab.is_visible("Still working")) and not tab.is_visible("Delete")
    expect ines.send(Server.authoring.delete(as_it_is(ines, id))) fails e
      and e.message.contains("can only be closed")

    tab.click("ann")
    expect tab.is_visible("ann's search")
      and tab.texts(css(".wasted b")) == ["2. P1", "Nothing new"]
  })
}

test "a trainee can't open an instructor's review, even of their own search" with scenarios {
  play(() => {
    (id, (ann, ann_id)) = (opened(signed_in("admin"), mill_lane()), invited("ann"))
    work(ann, id, [0])
    for trainee in [ann, joined("bo")] {
      expect trainee.send(Server.results.review(id, ann_id)) fails e and e.kind is :forbidden
    }
  })
}

// ## Ranking by method

test "under Method, places go by minutes lost, and equal losses share one"
    with scenarios, test_tabs {
  play(() => {
    (ines, gus) = (signed_in("admin"), joined("gus"))
    id = opened(ines, mill_lane(ranking: :method))
    _ = work_as_a_class(id)
    work(gus, id, [2])
    ines.send(Server.authoring.close(id))
    expect table_rows(ines.open_tab("/exercises/{id}"), within: "#comparison") == [
      "ann ann@example.com | 1 | Full credit | 3 | 0 min | 42 min | 0.0 min",
      "cy cy@example.com | 1 | Full credit | 4 | 0 min | 46 min | 0.0 min",
      "bob bob@example.com | 3 | Full credit | 2 | 0 min | 34 min | 13.0 min",
      "di di@example.com | 4 | Full credit | 4 | 20 min | 54 min | 38.4 min",
      "ed ed@example.com | Lucky guess | 1 | 0 min | 32 min | 18.4 min",
      "flo flo@example.com | Wrong stretch | 1 | 0 min | 4 min | 1.0 min",
      "gus gus@example.com | Unfinished | 1 | 0 min | 32 min | 18.4 min",
    ]
  })
}

fn placings(instructor: TestClient, id: Str) -> List<(Text, Int?, Tenths)> {
  teaching(instructor, id).results.scores.map(it => (copy it.name, it.place, it.lost))
}

test "the same work has the same losses under Minutes spent, and other places" with scenarios {
  play(() => {
    ines = signed_in("admin")
    id = opened(ines, mill_lane())
    _ = work_as_a_class(id)
    expect placings(ines, id) == [
      ("bob", 1, 13.0), ("ann", 2, 0.0), ("cy", 3, 0.0), ("di", 4, 38.4), ("ed", none, 18.4),
      ("flo", none, 1.0),
    ]
  })
}

test "under Method, the best plan comes first wherever the break is, though luck is quicker"
    with scenarios {
  play(() => {
    (ines, ann, zoe) = (signed_in("admin"), joined("ann"), joined("zoe"))
    broken: Size = each(0..=7)
    town_street = Design {
      ..mill_lane(broken: broken, ranking: :method),
      points: points_costing([20, 10, 45, 60, 12, 8, 25]),
    }

    id = opened(ines, town_street)

    // Ann goes straight to the break, and Zoe follows par.
    either_side =
      List.filled_by(7, point => Size(point)).filter(it => it == broken or it + 1 == broken)
    work(ann, id, either_side, named: broken)
    work(
      zoe,
      id,
      par.best_plan(town_street.points).route(broken).map(it => Size(it.point)),
      named: broken,
    )
    expect placings(ines, id).has(("zoe", 1, 0.0))
    expect placings(ines, id).all(((_, place, lost)) => (place == 1) == (lost == 0))
  })
}

// ## The bars

// Checks that the table needs no sideways scroll, and that the bars and their key come together.
fn expect_bars(tab: BrowserTab, width: Int, are_shown: Bool) {
  tab.resize(width, 800)
  expect fits(tab, "#comparison :has(> table), .legend, .bar", F64(width))
  for part in [".legend", "tbody tr:first-child .bar", "thead th:last-child"] {
    expect tab.is_visible(css("#comparison {part}")) == are_shown
  }
}

test "the bars and their key are both in sight, or both left out" with scenarios, test_tabs {
  set_time_limit(2m)
  play(() => {
    ines = signed_in("admin")
    id = opened(ines, mill_lane(ranking: :method))
    _ = work_as_a_class(id)
    tab = ines.open_tab("/exercises/{id}")
    for width in [390, 769, 800, 991] { expect_bars(tab, width, false) }
    for width in [992, 1100, 1280] { expect_bars(tab, width, true) }
  })
}

test "a long name and the largest figures don't push the bars out of sight"
    with scenarios, test_tabs {
  set_time_limit(2m)
  play(() => {
    (ines, ann) = (signed_in("admin"), joined("w".repeat(64)))
    id = opened(ines, longest_line(0, minutes: 480, ranking: :method))
    work(ann, id, List.filled_by(20, point => point), named: 1)
    tab = ines.open_tab("/exercises/{id}")
    for width in [390, 800, 991] { expect_bars(tab, width, false) }
    for width in [992, 1100, 1280] { expect_bars(tab, width, true) }
  })
}

// ## Namesakes

test "instructors tell namesakes apart by their addresses, and trainees are sent neither"
    with scenarios, test_tabs {
  set_time_limit(2m)
  play(() => {
    ines = signed_in("admin")
    (ann, lee) = (joined("ann", name: "Ann Lee"), joined("lee", name: "Ann Lee"))
    id = opened(ines, mill_lane())
    work(lee, id, [], named: 0)
    work(ann, id, [3, 2], named: 3)
    (ann_id, lee_id) = (id_of(ines, "ann"), id_of(ines, "lee"))
    for (trainee, other_id) in [(ann, lee_id), (lee, ann_id)] {
      own = trainee.open_tab("/")
      for path in ["exercises/{id}", "exercises/{id}/trainees/{other_id}", "standings", "people"] {
        own.visit("/{path}")
      }

      expect own.received_text().contains("Mill Lane")
      expect not own.received_text().contains("@example.com")
    }

    if each(false, true) {
      ines.send(Server.people.set_disabled(lee_id, true))
      ines.send(Server.people.set_role(ann_id, :admin))
    }

    tab = invited("omar", :instructor).0.open_tab("/exercises/{id}")
    expect table_rows(tab, within: "#comparison") == [
      "Ann Lee ann@example.com | 1 | Full credit | 2 | 0 min | 34 min | 13.0 min",
      "Ann Lee lee@example.com | Wrong stretch | 0 | 0 min | 0 min | 0.0 min",
    ]
    for (email, outcome) in [
      ("ann@example.com", "Full credit"), ("lee@example.com", "Wrong stretch"),
    ] {
      tab.click(test_tabs.in_row(email, "Ann Lee"))
      expect tab.texts(css("main > header p, .verdict h2")) == ["Ann Lee's search", email, outcome]
      tab.back()
    }

    tab.click("Standings")
    expect table_rows(tab) == [
      "Ann Lee ann@example.com | 1 | 1 | 0 min | 34 min | 8 min under | -8.0 min",
      "Ann Lee lee@example.com | 1 | 0 | 0 min",
    ]
    tab.type(css("input[type=search]"), "lee@")
    expect becomes_true(2s, () => tab.texts(css(".address")) == ["lee@example.com"])
  })
}

test "all of a long address can be read on a phone" with scenarios, test_tabs {
  play(() => {
    (ines, mailbox) = (signed_in("admin"), "w".repeat(64))
    id = opened(ines, mill_lane())
    work(joined(mailbox, name: "Ann Lee"), id, [3, 2], named: 3)
    tab = ines.open_tab("/")
    tab.resize(360, 800)
    for path in ["exercises/{id}", "exercises/{id}/trainees/{id_of(ines, mailbox)}", "standings"] {
      tab.visit("/{path}")
      box = tab.bounding_box(css(".address", text: "{mailbox}@example.com"))
      expect box.x >= 0.0 and box.x + box.width <= 360.0 and box.width >= 180.0
      expect not tab.overflows_horizontally(css("html, .address, :has(> .address)"))
    }
  })
}

// ## Ties

test "those who tie are in alphabetical order, and a name never beats a better result"
    with scenarios, test_tabs {
  set_time_limit(2m)
  play(() => {
    ines = signed_in("admin")
    id = opened(ines, mill_lane())
    for i, name in ["Zed", "Émile", "de Vries", "Bob", "ann"] {
      work(joined("t{i}", name: name), id, [3, 1, 2], named: 3)
    }

    has_yan = each(false, true)
    if has_yan { work(joined("yan", name: "Yan"), id, [3, 2], named: 3) }
    var comparison = List<Text>(), standings = List<Text>()
    if has_yan {
      comparison.push("Yan yan@example.com | 1 | Full credit | 2 | 0 min | 34 min | 13.0 min")
      standings.push("Yan yan@example.com | 1 | 1 | 0 min | 34 min | 8 min under | -8.0 min")
    }

    for who in ["ann t4", "Bob t3", "de Vries t2", "Émile t1", "Zed t0"] {
      place = if has_yan { 2 } else { 1 }
      comparison.push("{who}@example.com | {place} | Full credit | 3 | 0 min | 42 min | 0.0 min")
      standings.push("{who}@example.com | 1 | 1 | 0 min | 42 min | On par | 0.0 min")
    }

    tab = ines.open_tab("/exercises/{id}")
    expect table_rows(tab, within: "#comparison") == comparison
    tab.click("Standings")
    expect table_rows(tab) == standings
  })
}

test "names that differ only in case or accents keep one order, whoever starts what"
    with scenarios {
  play(() => {
    ines = signed_in("admin")
    names: List<Text> = ["émile", "Emile", "E\u{301}MILE", " emile", "Emile"]
    trainees = List.filled_by(names.size, i => joined("t{i}", name: names[i]))
    in_order = List.filled_by(names.size, i => id_of(ines, "t{i}"))
    (first, second) = (opened(ines, mill_lane()), opened(ines, mill_lane()))
    for trainee in trainees.reversed() { work(trainee, first, [0]) }
    work(trainees[3], second, [0])

    expect teaching(ines, first).results.scores.map(it => copy it.trainee_id) == in_order
    expect ines.send(Server.standings.list()).map(it => copy it.trainee_id) == in_order
  })
}

test "a number in a tied trainee's name goes by its value" with scenarios, test_tabs {
  play(() => {
    ines = signed_in("admin")
    id = opened(ines, mill_lane())
    for i, name in ["Trainee 10", "Trainee 9", "trainee 2"] {
      work(joined("t{i}", name: name), id, [3, 2], named: 3)
    }

    in_order = ["trainee 2 t2", "Trainee 9 t1", "Trainee 10 t0"]
    tab = ines.open_tab("/exercises/{id}")
    expect table_rows(tab, within: "#comparison")
      == in_order.map(who => "{who}@example.com | 1 | Full credit | 2 | 0 min | 34 min | 13.0 min")
    tab.click("Standings")
    expect table_rows(tab)
      == in_order.map(who => "{who}@example.com | 1 | 1 | 0 min | 34 min | 8 min under | -8.0 min")
  })
}
