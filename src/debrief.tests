import test_tabs { css }
import server/scenarios { becomes_true }
import ../share/line { points_costing }
import ./authoring
import ./main { play }
import ./search { Suspects }
import ./helpers/lines { mill_lane, opened }
import ./helpers/screens { table_rows }
import ./helpers/searches { work, work_as_a_class }
import ./helpers/users { joined, signed_in }

test "the three costliest choices are listed live, under either ranking" with scenarios, test_tabs {
  set_time_limit(2m)
  play(() => {
    (ines, gus) = (signed_in("admin"), joined("gus"))
    id = opened(ines, mill_lane(ranking: each(:method, :minutes_spent)))
    _ = work_as_a_class(id)
    tab = ines.open_tab("/exercises/{id}")
    rest: List<Text> = [
      "P5 | D | No test was needed | 1 | 16.0 min",
      "P3 | A to D | P2 was best | 1 | 13.0 min",
    ]
    expect table_rows(tab, within: "#costliest")
      == ["P3 | A to F | P4 was best | 2 | 36.8 min"] + rest

    work(gus, id, [2])
    with_gus = ["P3 | A to F | P4 was best | 3 | 55.2 min"] + rest
    expect becomes_true(15s, () => table_rows(tab, within: "#costliest") == with_gus)
    ines.send(Server.authoring.close(id))
    expect becomes_true(15s, () => tab.texts(css("h1")) == ["Mill Lane Closed"])
    expect table_rows(tab, within: "#costliest") == with_gus

    own = gus.open_tab("/exercises/{id}")
    expect own.is_visible("Unfinished") and not own.is_visible("Costliest choices")
    expect own.received_text().contains("18.4") and not own.received_text().contains("55.2")
  })
}

test "best choices are left out, and a draft has no list" with scenarios, test_tabs {
  play(() => {
    ines = signed_in("admin")
    id = opened(ines, mill_lane(ranking: :method))
    work(joined("ann"), id, [3, 1, 2], named: 3)
    tab = ines.open_tab("/exercises/{id}")
    expect tab.has_text(css("#costliest"), "There are none. No test has lost any minutes.")
    tab.visit("/exercises/{ines.send(Server.authoring.create(mill_lane()))}")
    expect tab.texts(css("h1")) == ["Mill Lane Draft"] and not tab.is_visible("Costliest choices")
  })
}

// Each of these is a point, and the first and the last stretch that were possible.
type Made = (Size, Int, Int)

// Every point costs 5 minutes, so that's what any test outside its stretches loses.
fn listed(made: [Made]) -> List<Made> {
  plan = par.best_plan(points_costing(List.filled(8, 5)))
  costliest(made.map(((point, first, last)) => losses.judge(plan, Suspects { first, last }, point)))
    .map(it => (it.judgment.point, it.judgment.left.first, it.judgment.left.last))
}

test "a tie goes to the nearer point, then the nearer first stretch, and then the nearer last" {
  expect listed([(7, 0, 1), (6, 2, 3), (5, 4, 4), (0, 7, 8)]) == [(0, 7, 8), (5, 4, 4), (6, 2, 3)]
  expect listed([(7, 3, 3), (7, 2, 4), (7, 1, 5)]) == [(7, 1, 5), (7, 2, 4), (7, 3, 3)]
  expect listed([(7, 1, 5), (7, 1, 3), (7, 1, 4)]) == [(7, 1, 3), (7, 1, 4), (7, 1, 5)]
}

test "a small loss that many share outweighs a larger one" {
  // P1 loses 2.3 minutes as a first test.
  expect listed([(7, 1, 1), (0, 0, 8), (0, 0, 8)]) == [(7, 1, 1), (0, 0, 8)]
  expect listed([(7, 1, 1), (0, 0, 8), (0, 0, 8), (0, 0, 8)]) == [(0, 0, 8), (7, 1, 1)]
}
