// What happens to someone's saved work when their role changes.
import tasks
import test_tabs { css, open_tab }
import server/scenarios { Call, Reply, TestClient, becomes_true }
import ./authoring
import ./exercises
import ./fieldwork
import ./main { play }
import ./people
import ./results
import ./standings
import ./helpers/lines { mill_lane, opened }
import ./helpers/screens { teaching }
import ./helpers/searches { expect_no_work, readings_of, work }
import ./helpers/users { invited, joined, sign_in_by_form, signed_in }

fn comparison(instructor: TestClient, id: Str) -> List<Text> {
  found = teaching(instructor, id).results
  found.scores.map(it => "{it.name}: {it.outcome.name}, {it.minutes} min, place {it.place else 0}")
}

test "a trainee who becomes an instructor keeps their results, and can't add to them"
    with scenarios {
  play(() => {
    (admin, (ann, ann_id)) = (signed_in("admin"), invited("ann"))
    (finished, begun) = (opened(admin, mill_lane()), opened(admin, mill_lane()))
    work(ann, finished, [2, 3], named: 3)
    work(joined("bo"), finished, [1, 2, 3], named: 3)
    work(ann, begun, [0])
    table_before = admin.send(Server.standings.list())
    review_before = admin.send(Server.results.review(finished, ann_id))

    admin.send(Server.people.set_role(ann_id, each(:instructor, :admin)))
    expect_no_work(ann, begun, "only trainees")
    for viewer in [admin, ann] {
      expect comparison(viewer, finished)
        == ["ann: full, 34 min, place 1", "bo: full, 42 min, place 2"]
      expect comparison(viewer, begun) == ["ann: working, 4 min, place 0"]
      expect viewer.send(Server.standings.list()) == table_before
      expect viewer.send(Server.results.review(finished, ann_id)) == review_before
    }
  })
}

test "a spell as an instructor takes back no test or diagnosis" with scenarios {
  play(() => {
    (admin, (ann, ann_id)) = (signed_in("admin"), invited("ann"))
    (missed, begun) = (opened(admin, mill_lane()), opened(admin, mill_lane()))
    work(ann, missed, [4], named: 0)
    work(ann, begun, [0])
    admin.send(Server.people.set_role(ann_id, :instructor))
    admin.send(Server.people.set_role(ann_id, :trainee))

    expect_no_work(ann, missed, "a diagnosis is final")
    expect readings_of(ann, begun) == [(0, true)]
    work(ann, begun, [2, 3], named: 3)
    expect comparison(admin, missed) == ["ann: wrong, 16 min, place 0"]
    expect comparison(admin, begun) == ["ann: full, 38 min, place 1"]
  })
}

test "an instructor who becomes a trainee loses sight of breaks, drafts and others' work"
    with scenarios, test_tabs {
  play(() => {
    (admin, (ann, ann_id), (bo, bo_id)) =
      (signed_in("admin"), invited("ann", :instructor), invited("bo"))
    (id, draft_id) = (opened(ann, mill_lane()), ann.send(Server.authoring.create(mill_lane())))
    work(bo, id, [2])
    tab = ann.open_tab("/exercises/{id}")
    expect tab.count(css(".broken")) == 1 and tab.is_visible("bo")

    admin.send(Server.people.set_role(ann_id, :trainee))
    expect ann.send(Server.exercises.list()).map(it => (it.id, it.par_minutes, it.progress))
      == [(id, none, :own(:not_started, 0, none))]
    expect ann.send(Server.exercises.show(draft_id)) fails e and e.kind is :not_found
    expect ann.send(Server.authoring.one(id)) fails e and e.kind is :forbidden
    expect ann.send(Server.results.review(id, bo_id)) fails e and e.kind is :forbidden
    expect becomes_true(15s, () => tab.is_visible("Name this stretch"))
    expect tab.count(css(".broken")) == 0 and not tab.is_visible("bo")
  })
}

test "a trainee who is disabled keeps their results, and can't be withdrawn" with scenarios {
  play(() => {
    (admin, (ann, ann_id)) = (signed_in("admin"), invited("ann"))
    id = opened(admin, mill_lane())
    work(ann, id, [2, 3], named: 3)
    admin.send(Server.people.set_disabled(ann_id, true))
    expect admin.post_call(Server.people.withdraw(ann_id)).status() == 409
    expect comparison(admin, id) == ["ann: full, 34 min, place 1"]
  })
}

test "a trainee who is disabled and then enabled goes on with the same password and tests"
    with scenarios, test_tabs {
  play(() => {
    admin = signed_in("admin")
    id = opened(admin, mill_lane())
    work(joined("ann"), id, [3])
    office = admin.open_tab("/people")
    for verb in ["Disable", "Enable"] { office.click("{verb} ann@example.com") }

    tab = open_tab("/exercises/{id}", browser: "ann's")
    sign_in_by_form(tab, "ann", "a-password")
    expect tab.texts(css(".list li > *")) == ["1. P4", "No tone", "2 min"]
    expect tab.texts(css("output")) == ["2 min"]
  })
}

// ## Calls that are on their way

// Sends a slow call, and changes a role while that's on its way.
fn reply_during_change(slow_call: Call, member_id: Str, role: Role) -> Reply {
  both = [copy slow_call, signed_in("admin").new_call(Server.people.set_role(member_id, role))]
  replies = tasks.map_index(2, i => both[i].send())
  expect replies[1].status() == 200
  replies[0]
}

// Ann can look at the break before she sends the rest of her request.
test "a test or a diagnosis that's held back until its trainee is promoted is refused"
    with scenarios {
  play(() => {
    (id, (ann, ann_id)) = (opened(signed_in("admin"), mill_lane()), invited("ann"))
    call = each(Server.fieldwork.test_point(id, 3), Server.fieldwork.diagnose(id, 3))
    held = ann.with_slow_body(10s).new_call(call)
    expect reply_during_change(held, ann_id, :instructor).status() == 403
    expect comparison(ann, id).is_empty()
  })
}

test "a read that's held back until its instructor is demoted is refused" with scenarios {
  play(() => {
    (id, (ann, ann_id)) = (opened(signed_in("admin"), mill_lane()), invited("ann", :instructor))
    reading = ann.with_slow_body(1s).new_call(Server.authoring.one(id))
    expect reply_during_change(reading, ann_id, :trainee).status() == 403
  })
}

test "a change that's on its way when its instructor is demoted is refused" with scenarios {
  play(() => {
    (id, (ann, ann_id)) = (opened(signed_in("admin"), mill_lane()), invited("ann", :instructor))
    closing = ann.with_slow_body(1s).new_call(Server.authoring.close(id))
    expect reply_during_change(closing, ann_id, :trainee).status() == 403
    expect ann.send(Server.exercises.list()).map(it => it.stage) == [:open]
  })
}

fn reads(client: TestClient, id: Str, trainee_id: Str) -> List<Call> {
  [
    client.new_call(Server.exercises.list()),
    client.new_call(Server.exercises.show(id)),
    client.new_call(Server.authoring.one(id)),
    client.new_call(Server.authoring.known_from(id)),
    client.new_call(Server.results.review(id, trainee_id)),
    client.new_call(Server.standings.list()),
    client.new_call(Server.people.list()),
  ]
}

// Each comes with the roles that may make it.
fn writes(client: TestClient, id: Str, trainee_id: Str) -> List<(Call, List<Role>)> {
  [
    (client.new_call(Server.fieldwork.test_point(id, 0)), [:trainee]),
    (client.new_call(Server.fieldwork.diagnose(id, 0)), [:trainee]),
    (client.new_call(Server.authoring.create(mill_lane())), [:instructor, :admin]),
    (client.new_call(Server.authoring.close(id)), [:instructor, :admin]),
    (client.new_call(Server.people.set_disabled(trainee_id, true)), [:instructor, :admin]),
    (client.new_call(Server.people.set_role(trainee_id, :instructor)), [:admin]),
    (client.new_call(Server.people.set_joining(:by_invitation)), [:admin]),
  ]
}

test "a call is answered for the role that its caller has once all of it has arrived"
    with scenarios {
  set_time_limit(2m)
  play(() => {
    (was, now) = (Role.all[each(0..Role.all.size)], Role.all[each(0..Role.all.size)])
    (id, (ann, ann_id), (bo, bo_id)) =
      (opened(signed_in("admin"), mill_lane()), invited("ann"), invited("bo"))
    work(bo, id, [2])
    slow = ann.with_slow_body(each(1s, 10s))
    for i, held in reads(slow, id, bo_id) {
      signed_in("admin").send(Server.people.set_role(ann_id, was))
      late = reply_during_change(held, ann_id, now)
      prompt = reads(ann, id, bo_id)[i].send()
      expect (late.status(), late.body) == (prompt.status(), prompt.body)
    }

    for (held, allowed) in writes(slow, id, bo_id) {
      signed_in("admin").send(Server.people.set_role(ann_id, was))
      late = reply_during_change(held, ann_id, now)
      expect late.status() == if allowed.has(now) { 200 } else { 403 }
    }
  })
}
