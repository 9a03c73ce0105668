import tasks
import test_tabs { css }
import server/scenarios { TestClient, kill, start, wait }
import ./authoring { Design }
import ./exercises
import ./main { play }
import ./helpers/lines { as_it_is, mill_lane, opened }
import ./helpers/searches { expect_no_work, readings_of, test_on_page, work }
import ./helpers/users { joined, signed_in }

test "each trainee has just their own readings, which last through a restart" with scenarios {
  play(() => {
    (id, ann, bo) = (opened(signed_in("admin"), mill_lane()), joined("ann"), joined("bo"))
    work(ann, id, [3, 2])
    work(bo, id, [0])
    kill()
    start([])
    expect readings_of(ann, id) == [(3, false), (2, true)]
    expect readings_of(bo, id) == [(0, true)]
  })
}

test "a repeated test, or one that's off the line, is refused and costs nothing" with scenarios {
  play(() => {
    (id, ann) = (opened(signed_in("admin"), mill_lane()), joined("ann"))
    expect work(ann, id, [4, 4]) fails e and e.message.contains("weren't charged again")
    expect work(ann, id, [5]) fails e and e.message == "That point isn't on this line."
    expect work(ann, id, [], named: 6) fails e and e.message == "That stretch isn't on this line."
    expect readings_of(ann, id) == [(4, false)]
  })
}

test "only a trainee who hasn't diagnosed can work, and only on an open exercise" with scenarios {
  play(() => {
    (ines, ann, bo) = (signed_in("admin"), joined("ann"), joined("bo"))
    expect_no_work(ann, ines.send(Server.authoring.create(mill_lane())), "isn't here")
    id = opened(ines, mill_lane())
    expect_no_work(ines, id, "only trainees")
    work(ann, id, [], named: 5)
    expect_no_work(ann, id, "a diagnosis is final")
    ines.send(Server.authoring.close(id))
    expect_no_work(bo, id, "has closed this exercise")
  })
}

test "tests that are sent at once are each charged once" with scenarios {
  play(() => {
    simulate(only: [], () => {
      (id, ann, bo) = (opened(signed_in("admin"), mill_lane()), joined("ann"), joined("bo"))
      tests: List<(TestClient, Size)> = [(ann, 1), (ann, 1), (ann, 4), (bo, 1)]
      replies = tasks.map_index(
        tests.size,
        i => tests[i].0.post_call(Server.fieldwork.test_point(id, tests[i].1)),
      )
      expect replies.count(reply => reply.status() == 200) == 3
      expect readings_of(ann, id).sorted() == [(1, true), (4, false)]
      expect readings_of(bo, id) == [(1, true)]
    })
  })
}

test "of a first test and a deletion that are sent at once, just one succeeds" with scenarios {
  play(() => {
    simulate(only: [], () => {
      (ines, ann) = (signed_in("admin"), joined("ann"))
      id = opened(ines, mill_lane())
      both = [
        ann.new_call(Server.fieldwork.test_point(id, 0)),
        ines.new_call(Server.authoring.delete(as_it_is(ines, id))),
      ]
      succeeded = tasks.map_index(2, i => both[i].send().status() == 200)
      expect succeeded[0] != succeeded[1]
      expect ann.send(Server.exercises.list()).is_empty() == succeeded[1]
    })
  })
}

test "a test is saved once, even if the server crashes or its disk fails" with scenarios {
  play(() => {
    (id, ann) = (opened(signed_in("admin"), mill_lane()), joined("ann"))
    same_call = ann.with_header("idempotency-key", "first-test")
    _ = simulate(() => same_call.post_call(Server.fieldwork.test_point(id, 2)))
    same_call.send(Server.fieldwork.test_point(id, 2))
    expect readings_of(ann, id) == [(2, true)]
  })
}

// ## Through the page

test "a trainee sees each result on the line, and their minutes add up" with scenarios, test_tabs {
  play(() => {
    tab = joined("ann").open_tab("/exercises/{opened(signed_in("admin"), mill_lane())}")
    expect tab.texts(css("output")) == ["0 min"] and tab.is_disabled("Name this stretch")
    test_on_page(tab, "P5, 16 min")
    tab.click("Test P1, 4 min")
    tab.click("Cancel")
    test_on_page(tab, "P2, 8 min")

    expect tab.texts(css(".stop.live b")) == ["Exchange", "P2"]
    expect tab.texts(css(".stop.dead b")) == ["P5", "House"]
    expect tab.texts(css(".list li > *"))
      == ["1. P5", "No tone", "16 min", "2. P2", "Dial tone", "8 min"]
    expect tab.texts(css("output")) == ["24 min"] and tab.count(css(".broken")) == 0
  })
}

test "a test is charged once, whatever the network does" with scenarios, test_tabs {
  play(() => {
    tab = joined("ann").open_tab("/exercises/{opened(signed_in("admin"), mill_lane())}")
    tab.set_network(each(:lost_request(1), :lost_reply(1), :repeat(5s)))
    test_on_page(tab, "P2, 8 min")
    wait(45s)
    expect tab.texts(css("output")) == ["8 min"] and not tab.screen().contains("already tested")
  })
}

test "a trainee is told if the exercise closes while their test is on its way"
    with scenarios, test_tabs {
  play(() => {
    ines = signed_in("admin")
    id = opened(ines, mill_lane())
    tab = joined("ann").open_tab("/exercises/{id}")
    tab.set_network(:late_request(2s))
    test_on_page(tab, "P2, 8 min")
    ines.send(Server.authoring.close(id))
    wait(5s)
    expect tab.screen().contains("Your instructor has closed this exercise.")
  })
}

test "a trainee sees the fault report, if there is one" with scenarios, test_tabs {
  play(() => {
    (ines, ann) = (signed_in("admin"), joined("ann"))
    tab = ann.open_tab("/exercises/{opened(ines, mill_lane())}")
    expect tab.texts(css(".fault-report")) == ["Fault report: Dead since the storm."]
    tab.visit("/exercises/{opened(ines, Design { ..mill_lane(), report: "" })}")
    expect tab.is_visible("Name this stretch") and not tab.screen().contains("Fault report")
  })
}
