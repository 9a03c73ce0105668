import test_tabs { css }
import server/scenarios { becomes_true }
import ../share/line { max_points, points_costing }
import ./authoring { Design }
import ./main { play }
import ./helpers/lines { longest_line, mill_lane, opened }
import ./helpers/screens { fits, losses_shown, totals_shown }
import ./helpers/searches { test_on_page, work }
import ./helpers/users { invited, joined, signed_in }

test "a review shows what each test ruled out, and which told nothing new"
    with scenarios, test_tabs {
  play(() => {
    tab = joined("ann").open_tab("/exercises/{opened(signed_in("admin"), mill_lane())}")
    for point in ["P2, 8 min", "P1, 4 min", "P4, 2 min", "P3, 32 min"] { test_on_page(tab, point) }
    tab.click("Stretch D")
    tab.click("Name this stretch")
    tab.click("That's my diagnosis")

    expect tab.texts(css(".verdict > *")) == [
      "Full credit",
      "The tests left only stretch D possible, and D was named.",
      "The break is in stretch D, between P3 and P4.",
    ]
    expect tab.texts(css("#search .words > *")).chunks(4).map(row => row.join(" | ")) == [
      "1. P2 | Dial tone, 8 min | Ruled out A and B | 4 stretches left",
      "2. P1 | Dial tone, 4 min | Nothing new | The tone already reached P2",
      "3. P4 | No tone, 2 min | Ruled out E and F | 2 stretches left",
      "4. P3 | Dial tone, 32 min | Ruled out C | 1 stretch left",
    ]
    expect tab.texts(css("#search .wasted b")) == ["2. P1", "Nothing new"]
    expect tab.texts(css("#search li .left")).join("") == "CDEF" + "CDEF" + "CD" + "D"
    expect tab.texts(css("#search li .cut")).join("") == "AB" + "EF" + "C"
    expect tab.texts(css("#search .cell:has(.probe)")) == ["B", "A", "D", "C"]
    expect tab.texts(css(".broken .tag")) == ["D"]
    expect tab.texts(css(".stop.dead b")) == ["P4", "House"]

    // The best plan tests P4, P2 and P3, for 2 + 8 + 32 minutes.
    expect tab.texts(css("#par .words:first-child b")) == ["1. P4", "2. P2", "3. P3"]
    expect tab.texts(css(".stats dd")) == [
      "46 min",
      "4 tests",
      "6.0 min",
      "against the best choices",
      "4 min",
      "1 test",
      "42 min",
      "3 tests",
    ]
    expect tab.count(css("#par .loss")) == 0
  })
}

test "a guess or a wrong stretch gets no full credit, whatever others have tested"
    with scenarios, test_tabs {
  play(() => {
    (id, bo, cy) = (opened(signed_in("admin"), mill_lane()), joined("bo"), joined("cy"))
    work(bo, id, [2, 3], named: 4)
    work(cy, id, [2], named: 3)
    expect bo.open_tab("/exercises/{id}").texts(css(".verdict > *"))[..2]
      == ["Wrong stretch", "The tests left only stretch D possible, and E was named."]
    expect cy.open_tab("/exercises/{id}").texts(css(".verdict > *"))[..2] == [
      "Lucky guess",
      "The tests left stretches D to F possible, so naming D doesn't earn full credit.",
    ]
  })
}

test "closing an exercise shows the break to a trainee who is still working"
    with scenarios, test_tabs {
  play(() => {
    (ines, ann) = (signed_in("admin"), joined("ann"))
    id = opened(ines, mill_lane())
    work(ann, id, [0])
    tab = ann.open_tab("/exercises/{id}")
    ines.send(Server.authoring.close(id))
    expect becomes_true(15s, () => tab.is_visible("Unfinished"))
    expect tab.is_visible("The tests left stretches B to F possible, and no stretch was named.")
    expect tab.texts(css(".broken .tag")) == ["D"]
  })
}

test "the longest and costliest line can be tested from end to end" with scenarios, test_tabs {
  play(() => {
    (id, ann) = (opened(signed_in("admin"), longest_line(1, minutes: 480)), joined("ann"))
    for point in 0..max_points { work(ann, id, [point]) }
    work(ann, id, [], named: max_points)

    tab = ann.open_tab("/exercises/{id}")
    expect tab.is_visible("The tests left only stretch B possible, and U was named.")
    expect tab.texts(css(".stats dd"))[..6]
      == ["9600 min", "20 tests", "9318.9 min", "against the best choices", "8640 min", "18 tests"]
    expect tab.count(css(".wasted small", text: "It was already dead at P2")) == 18
    expect tab.is_focused(css("#verdict"))
  })
}

// ## Minutes lost

test "a review says what each test lost, and which point was best" with scenarios, test_tabs {
  set_time_limit(2m)
  play(() => {
    id = opened(signed_in("admin"), mill_lane())
    best = "Best choice"
    cases: List<(Text, List<Size>, List<Text>, List<Text>)> = [
      ("ann", [3, 1, 2], [best, best, best], ["42 min", "0.0 min"]),
      ("bob", [3, 2], [best, "Lost 13.0 min: P2 was best"], ["34 min", "13.0 min"]),
      ("cy", [3, 0, 1, 2], [best, best, best, best], ["46 min", "0.0 min"]),
      (
        "di",
        [2, 0, 3, 4],
        [
          "Lost 18.4 min: P4 was best",
          "Lost 4.0 min: P4 was best",
          best,
          "Lost 16.0 min: No test was needed",
        ],
        ["54 min", "38.4 min"],
      ),
      ("ed", [], [], ["0 min", "0.0 min"]),
    ]
    for (name, tested, said, totals) in cases {
      trainee = joined(name)
      work(trainee, id, tested, named: 3)
      tab = trainee.open_tab("/exercises/{id}")
      expect losses_shown(tab) == said and totals_shown(tab)[..2] == totals
      expect tab.screen().contains("Minutes lost are how much longer")
      if name == "di" {
        expect tab.texts(css(".wasted b")) == ["2. P1", "Nothing new", "4. P5", "Nothing new"]
      }
    }
  })
}

test "a loss of a third of a minute is shown as 0.4" with scenarios, test_tabs {
  play(() => {
    design = Design { ..mill_lane(broken: 2), points: points_costing([6, 5]) }
    (id, ann) = (opened(signed_in("admin"), design), joined("ann"))
    work(ann, id, [0, 1], named: 2)
    tab = ann.open_tab("/exercises/{id}")
    expect losses_shown(tab) == ["Lost 0.4 min: P2 was best", "Best choice"]
    expect totals_shown(tab)[..2] == ["11 min", "0.4 min"]
  })
}

test "an instructor sees a loss at once, and its trainee is sent none until their review"
    with scenarios, test_tabs {
  set_time_limit(2m)
  play(() => {
    (ines, (gus, gus_id)) = (signed_in("admin"), invited("gus"))
    id = opened(ines, mill_lane())
    tab = gus.open_tab("/")
    tab.click("Mill Lane")
    test_on_page(tab, "P3, 32 min")
    look = ines.open_tab("/exercises/{id}/trainees/{gus_id}")
    expect losses_shown(look) == ["Lost 18.4 min: P4 was best"]
      and totals_shown(look)[1] == "18.4 min"

    for path in ["", "exercises/{id}/trainees/{gus_id}", "standings", "exercises/{id}"] {
      tab.visit("/{path}")
    }

    telltales = ["\"lost\"", "\"best\"", "18.4"]
    expect not telltales.any(it => tab.received_text().contains(it))
    ines.send(Server.authoring.close(id))
    expect becomes_true(15s, () => tab.is_visible("Unfinished"))
    expect telltales.all(it => tab.received_text().contains(it))
    expect losses_shown(tab) == ["Lost 18.4 min: P4 was best"]
      and totals_shown(tab)[1] == "18.4 min"
  })
}

// ## On a small screen

test "a walk along the longest line loses 49.9 minutes, and no figure is cut off on a phone"
    with scenarios, test_tabs {
  set_time_limit(2m)
  play(() => {
    var design = longest_line(18)
    if each(false, true) {
      design.points[0].name = "W".repeat(30)
      design.points[9].name = "M".repeat(30)
    }

    (ines, ann) = (signed_in("admin"), joined("ann"))
    id = opened(ines, design)
    work(ann, id, List.filled_by(19, point => point), named: 18)
    tab = ann.open_tab("/exercises/{id}")
    tab.resize(390, 800)
    said = losses_shown(tab)
    expect said[0] == "Lost 3.6 min: {design.points[9].name} was best"
    expect said.size == 19 and said.find("Best choice") == 18
    expect totals_shown(tab)[..2] == ["95 min", "49.9 min"]
    expect fits(tab, "main > header, .stats dd, .words, .loss, .loss > *", 390.0)
    expect tab.bounding_boxes(css(".cell")).all(box => box.x + box.width <= 390.0)

    // Upright, the rows are cards. On its side, they're a table.
    office = ines.open_tab("/")
    for width in [390, 844] {
      office.resize(width, 800)
      for path in ["exercises/{id}", "standings"] {
        office.visit("/{path}")
        expect fits(office, "tbody tr > :not(:has(.bar))", F64(width))
      }
    }
  })
}
