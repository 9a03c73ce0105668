import test_tabs
import server/scenarios
import ./authoring
import ./main { play }
import ./helpers/lines { mill_lane, opened }
import ./helpers/screens { table_rows }
import ./helpers/searches { work, work_as_a_class }
import ./helpers/users { joined, signed_in }

test "standings add up each trainee's exercises, and are only for instructors"
    with scenarios, test_tabs {
  play(() => {
    (ines, ann, bo, cy) = (signed_in("admin"), joined("ann"), joined("bo"), joined("cy"))
    expect ines.open_tab("/standings").is_visible("Nobody has started an exercise yet.")

    // Par is 42 minutes for the first, and 2 + 16 for the second.
    (first, second) = (opened(ines, mill_lane()), opened(ines, mill_lane(broken: 5)))
    work(ann, first, [2, 3], named: 3)
    work(ann, second, [1, 0], named: 5)
    work(bo, first, [3, 4, 2], named: 3)
    work(bo, second, [4], named: 5)
    work(cy, first, [0])

    expect table_rows(ines.open_tab("/standings")) == [
      "bo bo@example.com | 2 | 2 | 16 min | 66 min | 6 min over | 6.0 min",
      "ann ann@example.com | 2 | 1 | 4 min | 34 min | 8 min under | -8.0 min",
      "cy cy@example.com | 1 | 0 | 0 min",
    ]
    expect ann.send(Server.standings.list()) fails e and e.kind is :forbidden
  })
}

test "Behind the plan adds up each exercise by its own ranking, and decides the order"
    with scenarios, test_tabs {
  play(() => {
    ines = signed_in("admin")
    (by_method, back_lane) =
      (opened(ines, mill_lane(ranking: :method)), opened(ines, mill_lane(broken: 0)))
    (ann, bob) = work_as_a_class(by_method)
    work(joined("gus"), by_method, [2])
    ines.send(Server.authoring.close(by_method))
    work(ann, back_lane, [3, 1, 0], named: 0)
    work(bob, back_lane, [0], named: 0)

    tab = ines.open_tab("/exercises/{back_lane}")
    expect table_rows(tab, within: "#comparison") == [
      "bob bob@example.com | 1 | Full credit | 1 | 0 min | 4 min | 1.0 min",
      "ann ann@example.com | 2 | Full credit | 3 | 0 min | 14 min | 0.0 min",
    ]
    tab.click("Standings")
    expect table_rows(tab) == [
      "ann ann@example.com | 2 | 2 | 0 min | 56 min | On par | 0.0 min",
      "bob bob@example.com | 2 | 2 | 0 min | 38 min | 18 min under | 3.0 min",
      "cy cy@example.com | 1 | 1 | 0 min | 46 min | 4 min over | 0.0 min",
      "di di@example.com | 1 | 1 | 20 min | 54 min | 12 min over | 38.4 min",
      "ed ed@example.com | 1 | 0 | 0 min",
      "flo flo@example.com | 1 | 0 | 0 min",
      "gus gus@example.com | 1 | 0 | 0 min",
    ]
  })
}
