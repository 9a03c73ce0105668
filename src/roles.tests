// What happens to someone's saved work when their role changes.
import tasks
import test_tabs { css }
import server/scenarios { Call, TestClient, becomes_true }
import ./account { joined, signed_in }
import ./authoring { mill_lane, opened }
import ./exercises
import ./fieldwork { expect_no_work, readings_of, work }
import ./main { play }
import ./people { invited }
import ./results
import ./standings

fn comparison(instructor: TestClient, id: Str) -> List<Text> {
  :teaching(_, found) = instructor.send(Server.exercises.show(id)) else panic("they're a trainee")
  found.scores.map(it => "{it.name}: {it.outcome.name}, {it.minutes} min, place {it.place else 0}")
}

test "a trainee who becomes an instructor keeps their results, and can't add to them"
    with scenarios {
  play(() => {
    (admin, (ann, ann_id)) = (signed_in("admin"), invited("ann"))
    (finished, begun) = (opened(admin, mill_lane()), opened(admin, mill_lane()))
    work(ann, finished, [2, 3], named: 3)
    work(joined("bo"), finished, [1, 2, 3], named: 3)
    work(ann, begun, [0])
    table_before = admin.send(Server.standings.list())
    review_before = admin.send(Server.results.review(finished, ann_id))

    admin.send(Server.people.set_role(ann_id, each(:instructor, :admin)))
    expect_no_work(ann, begun, "only trainees")
    for viewer in [admin, ann] {
      expect comparison(viewer, finished)
        == ["ann: full, 34 min, place 1", "bo: full, 42 min, place 2"]
      expect comparison(viewer, begun) == ["ann: working, 4 min, place 0"]
      expect viewer.send(Server.standings.list()) == table_before
      expect viewer.send(Server.results.review(finished, ann_id)) == review_before
    }
  })
}

test "a spell as an instructor takes back no test or diagnosis" with scenarios {
  play(() => {
    (admin, (ann, ann_id)) = (signed_in("admin"), invited("ann"))
    (missed, begun) = (opened(admin, mill_lane()), opened(admin, mill_lane()))
    work(ann, missed, [4], named: 0)
    work(ann, begun, [0])
    admin.send(Server.people.set_role(ann_id, :instructor))
    admin.send(Server.people.set_role(ann_id, :trainee))

    expect_no_work(ann, missed, "a diagnosis is final")
    expect readings_of(ann, begun) == [(0, true)]
    work(ann, begun, [2, 3], named: 3)
    expect comparison(admin, missed) == ["ann: wrong, 16 min, place 0"]
    expect comparison(admin, begun) == ["ann: full, 38 min, place 1"]
  })
}

test "an instructor who becomes a trainee loses sight of breaks, drafts and others' work"
    with scenarios, test_tabs {
  play(() => {
    (admin, (ann, ann_id), (bo, bo_id)) =
      (signed_in("admin"), invited("ann", :instructor), invited("bo"))
    (id, draft_id) = (opened(ann, mill_lane()), ann.send(Server.authoring.create(mill_lane())))
    work(bo, id, [2])
    tab = ann.open_tab("/exercises/{id}")
    expect tab.count(css(".broken")) == 1 and tab.is_visible("bo")

    admin.send(Server.people.set_role(ann_id, :trainee))
    expect ann.send(Server.exercises.list()).map(it => (it.id, it.progress))
      == [(id, :own(:not_started, 0))]
    expect ann.send(Server.exercises.show(draft_id)) fails e and e.kind is :not_found
    expect ann.send(Server.authoring.one(id)) fails e and e.kind is :forbidden
    expect ann.send(Server.results.review(id, bo_id)) fails e and e.kind is :forbidden
    expect becomes_true(15s, () => tab.is_visible("Name this stretch"))
    expect tab.count(css(".broken")) == 0 and not tab.is_visible("bo")
  })
}

test "a trainee who is disabled keeps their results, and can't be withdrawn" with scenarios {
  play(() => {
    (admin, (ann, ann_id)) = (signed_in("admin"), invited("ann"))
    id = opened(admin, mill_lane())
    work(ann, id, [2, 3], named: 3)
    admin.send(Server.people.set_disabled(ann_id, true))
    expect admin.post_call(Server.people.withdraw(ann_id)).status() == 409
    expect comparison(admin, id) == ["ann: full, 34 min, place 1"]
  })
}

// Sends a slow call, and changes a role while that's on its way. Returns the call's status.
fn status_during_change(slow_call: Call, member_id: Str, role: Role) -> Int {
  both = [copy slow_call, signed_in("admin").new_call(Server.people.set_role(member_id, role))]
  statuses = tasks.map_index(2, i => both[i].send().status())
  expect statuses[1] == 200
  statuses[0]
}

// Ann can look at the break before she sends the rest of her request.
test "a test or a diagnosis that's held back until its trainee is promoted is refused"
    with scenarios {
  play(() => {
    (id, (ann, ann_id)) = (opened(signed_in("admin"), mill_lane()), invited("ann"))
    call = each(Server.fieldwork.test_point(id, 3), Server.fieldwork.diagnose(id, 3))
    expect status_during_change(ann.with_slow_body(10s).new_call(call), ann_id, :instructor) == 403
    expect comparison(ann, id).is_empty()
  })
}

test "a read that's held back until its instructor is demoted is refused" with scenarios {
  play(() => {
    (id, (ann, ann_id)) = (opened(signed_in("admin"), mill_lane()), invited("ann", :instructor))
    reading = ann.with_slow_body(1s).new_call(Server.authoring.one(id))
    expect status_during_change(reading, ann_id, :trainee) == 403
  })
}

test "a change that's on its way when its instructor is demoted is refused" with scenarios {
  play(() => {
    (id, (ann, ann_id)) = (opened(signed_in("admin"), mill_lane()), invited("ann", :instructor))
    closing = ann.with_slow_body(1s).new_call(Server.authoring.close(id))
    expect status_during_change(closing, ann_id, :trainee) == 403
    expect ann.send(Server.exercises.list()).map(it => it.stage) == [:open]
  })
}
