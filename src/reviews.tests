import test_tabs { css }
import server/scenarios { becomes_true }
import ../share/line { max_points, points_costing }
import ./account { joined, signed_in }
import ./authoring { Design, mill_lane, opened }
import ./fieldwork { test_on_page, work }
import ./main { play }

test "a review shows what each test ruled out, and which told nothing new"
    with scenarios, test_tabs {
  play(() => {
    tab = joined("ann").open_tab("/exercises/{opened(signed_in("admin"), mill_lane())}")
    for point in ["P2, 8 min", "P1, 4 min", "P4, 2 min", "P3, 32 min"] { test_on_page(tab, point) }
    tab.click("Stretch D")
    tab.click("Name this stretch")
    tab.click("That's my diagnosis")

    expect tab.texts(css(".verdict > *")) == [
      "Full credit",
      "The tests left only stretch D possible, and D was named.",
      "The break is in stretch D, between P3 and P4.",
    ]
    expect tab.texts(css("#search .words > *")).chunks(4).map(row => row.join(" | ")) == [
      "1. P2 | Dial tone, 8 min | Ruled out A and B | 4 stretches left",
      "2. P1 | Dial tone, 4 min | Nothing new | The tone already reached P2",
      "3. P4 | No tone, 2 min | Ruled out E and F | 2 stretches left",
      "4. P3 | Dial tone, 32 min | Ruled out C | 1 stretch left",
    ]
    expect tab.texts(css("#search .wasted b")) == ["2. P1", "Nothing new"]
    expect tab.texts(css("#search li .left")).join("") == "CDEF" + "CDEF" + "CD" + "D"
    expect tab.texts(css("#search li .cut")).join("") == "AB" + "EF" + "C"
    expect tab.texts(css("#search .cell:has(.probe)")) == ["B", "A", "D", "C"]
    expect tab.texts(css(".broken .tag")) == ["D"]
    expect tab.texts(css(".stop.dead b")) == ["P4", "House"]

    // The best plan tests P4, P2 and P3, for 2 + 8 + 32 minutes.
    expect tab.texts(css("#par .words:first-child b")) == ["1. P4", "2. P2", "3. P3"]
    expect tab.texts(css(".stats dd"))
      == ["46 min", "4 tests", "4 min", "1 test", "42 min", "3 tests"]
  })
}

test "a guess or a wrong stretch gets no full credit, whatever others have tested"
    with scenarios, test_tabs {
  play(() => {
    (id, bo, cy) = (opened(signed_in("admin"), mill_lane()), joined("bo"), joined("cy"))
    work(bo, id, [2, 3], named: 4)
    work(cy, id, [2], named: 3)
    expect bo.open_tab("/exercises/{id}").texts(css(".verdict > *"))[..2]
      == ["Wrong stretch", "The tests left only stretch D possible, and E was named."]
    expect cy.open_tab("/exercises/{id}").texts(css(".verdict > *"))[..2] == [
      "Lucky guess",
      "The tests left stretches D to F possible, so naming D doesn't earn full credit.",
    ]
  })
}

test "closing an exercise shows the break to a trainee who is still working"
    with scenarios, test_tabs {
  play(() => {
    (ines, ann) = (signed_in("admin"), joined("ann"))
    id = opened(ines, mill_lane())
    work(ann, id, [0])
    tab = ann.open_tab("/exercises/{id}")
    ines.send(Server.authoring.close(id))
    expect becomes_true(15s, () => tab.is_visible("Unfinished"))
    expect tab.is_visible("The tests left stretches B to F possible, and no stretch was named.")
    expect tab.texts(css(".broken .tag")) == ["D"]
  })
}

test "the longest and costliest line can be tested from end to end" with scenarios, test_tabs {
  play(() => {
    longest = Design {
      ..mill_lane(broken: 1),
      points: points_costing(List.filled(max_points, 480)),
    }

    (id, ann) = (opened(signed_in("admin"), longest), joined("ann"))
    for point in 0..max_points { work(ann, id, [point]) }
    work(ann, id, [], named: max_points)

    tab = ann.open_tab("/exercises/{id}")
    expect tab.is_visible("The tests left only stretch B possible, and U was named.")
    expect tab.texts(css(".stats dd"))[..4] == ["9600 min", "20 tests", "8640 min", "18 tests"]
    expect tab.count(css(".wasted small", text: "It was already dead at P2")) == 18
    expect tab.is_focused(css("#verdict"))
  })
}
