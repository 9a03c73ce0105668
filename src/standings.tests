import test_tabs
import server/scenarios
import ./account { joined, signed_in }
import ./authoring { mill_lane, opened }
import ./fieldwork { work }
import ./main { play }
import ./results { table_rows }

test "standings add up each trainee's exercises, and are only for instructors"
    with scenarios, test_tabs {
  play(() => {
    (ines, ann, bo, cy) = (signed_in("admin"), joined("ann"), joined("bo"), joined("cy"))
    expect ines.open_tab("/standings").is_visible("Nobody has started an exercise yet.")

    // Par is 42 minutes for the first, and 2 + 16 for the second.
    (first, second) = (opened(ines, mill_lane()), opened(ines, mill_lane(broken: 5)))
    work(ann, first, [2, 3], named: 3)
    work(ann, second, [1, 0], named: 5)
    work(bo, first, [3, 4, 2], named: 3)
    work(bo, second, [4], named: 5)
    work(cy, first, [0])

    expect table_rows(ines.open_tab("/standings")) == [
      "bo bo@example.com | 2 | 2 | 16 min | 66 min | 6 min over",
      "ann ann@example.com | 2 | 1 | 4 min | 34 min | 8 min under",
      "cy cy@example.com | 1 | 0 | 0 min",
    ]
    expect ann.send(Server.standings.list()) fails e and e.kind is :forbidden
  })
}
