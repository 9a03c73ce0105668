import calls { Edit }
import server/access_test { Customer }
import server/scenarios { TestClient, anonymous }
import server/two_worlds { Worlds }
import ./authoring
import ./fieldwork
import ./main { play }
import ./people
import ./helpers/lines { as_it_is, mill_lane, opened }
import ./helpers/searches { work }
import ./helpers/users { invited, joined, signed_in }

// This fails if a user can see or change what's another's, or use what's only for staff. It finds
// each export by itself. All trainees share the opened exercises.
test "each route keeps users apart" with scenarios {
  set_time_limit(5m)
  access_test.run(play, set_up_users, [
    :shared("/_calls/account/join"),
    :shared("/_calls/reset/*"),
    :shared("/_calls/exercises/*"),
    :shared_input("/_calls/fieldwork/*", "id"),
  ])
}

// The test above lets a `:shared` route send anything. This one plays a scene twice, changing only
// a secret, and fails if any route then sends an outsider something different.
test "only staff can tell what a member's email address is" with scenarios {
  set_time_limit(5m)
  two_worlds.run(play, worlds => {
    (admin, (bo, _)) = (signed_in("admin"), invited("bo"))
    _ = worlds.secretly_either(
      owner: admin,
      outsiders: [bo, anonymous()],
      () => admin.post_call(Server.people.invite("Ann", "ann@example.com", :trainee)),
      () => admin.post_call(Server.people.invite("Ann", "amy@example.com", :trainee)),
    )
    _ = opened(admin, mill_lane())  // so that there's an id to try the exercises' calls with
  })
}

// Ann has results here, beside a classmate who is working and one who has their review. Signing in
// with her address and her password is meant to work, so the test above covers that call.
test "no call tells a trainee the address of a classmate who has worked" with scenarios {
  set_time_limit(5m)
  two_worlds.run(
    play,
    worlds => {
      (admin, bo, cy) = (signed_in("admin"), joined("bo"), joined("cy"))
      id = opened(admin, mill_lane())
      work(bo, id, [2])
      work(cy, id, [1], named: 3)
      _ = worlds.secretly_either(
        owner: admin,
        outsiders: [bo, cy],
        () => invited("ann", name: "Ann").0.post_call(Server.fieldwork.diagnose(id, 3)),
        () => invited("amy", name: "Ann").0.post_call(Server.fieldwork.diagnose(id, 3)),
      )
    },
    except: ["POST /_calls/account/sign_in"],
  )
}

test "no call tells a trainee whether another has tested" with scenarios {
  set_time_limit(5m)
  two_worlds.run(play, worlds => {
    (id, ann, bo, cy) =
      (opened(signed_in("admin"), mill_lane()), joined("ann"), joined("bo"), joined("cy"))
    work(cy, id, [1], named: 3)
    _ = worlds.secretly(
      owner: ann,
      outsiders: [bo, cy, anonymous()],
      () => ann.post_call(Server.fieldwork.test_point(id, 2)),
    )
    work(bo, id, [2])
  })
}

// Opens an exercise whose break is in a different stretch in each world, and returns its id.
fn opened_either(edit worlds: Worlds, outsiders: [TestClient], first: Size, second: Size) -> Text {
  ines = signed_in("admin")
  id = ines.send(Server.authoring.create(mill_lane()))
  _ = worlds.secretly_either(
    owner: ines,
    outsiders: outsiders,
    () => ines.post_call(
      Server.authoring.update(id, Edit.of(mill_lane(), mill_lane(broken: first)))
    ),
    () => ines.post_call(
      Server.authoring.update(id, Edit.of(mill_lane(), mill_lane(broken: second)))
    ),
  )
  ines.send(Server.authoring.open(as_it_is(ines, id)))
  id
}

// Sends these tests and then these diagnoses, whether or not they're accepted. two_worlds compares
// the replies.
fn try_work(trainee: TestClient, id: Str, points: [Size], stretches: [Size]) {
  for point in points {
    _ = trainee.post_call(Server.fieldwork.test_point(id, point))
  }

  for stretch in stretches {
    _ = trainee.post_call(Server.fieldwork.diagnose(id, stretch))
  }
}

// Ann's one paid test has a tone in both worlds, and the rest of her calls are refused. A diagnosis
// that's accepted is meant to show her the break, so the next test covers that.
test "no call tells a trainee more about the break than their paid tests do" with scenarios {
  set_time_limit(5m)
  two_worlds.run(
    play,
    worlds => {
      ann = joined("ann")
      id = opened_either(edit worlds, [ann, anonymous()], 1, 5)
      work(ann, id, [0])
      try_work(ann, id, [0, 5], [6])
    },
    except: ["POST /_calls/fieldwork/diagnose"],
  )
}

// Every point reads differently in the two worlds, and Ann and Bo meet each kind of refusal. They
// sign out before their screens can show them what they've earned.
test "the reply to a test or a diagnosis is the same wherever the break is" with scenarios {
  set_time_limit(5m)
  two_worlds.run(play, worlds => {
    (ann, bo) = (joined("ann"), joined("bo"))
    id = opened_either(edit worlds, [ann, bo], 0, 5)
    everywhere: List<Size> = [6, 5, 4, 3, 2, 1, 0]
    try_work(ann, id, everywhere + everywhere, everywhere)
    try_work(ann, id, everywhere, [])
    signed_in("admin").send(Server.authoring.close(id))
    try_work(bo, id, everywhere, everywhere)
    for trainee in [ann, bo] { expect trainee.post("/_calls/sign_out", "").status() == 204 }
  })
}

// The exercise that's opened afterward would show a gap in the ids.
test "no call tells a trainee that there's a draft, even if they have its id" with scenarios {
  set_time_limit(5m)
  two_worlds.run(play, worlds => {
    (ines, ann) = (signed_in("admin"), joined("ann"))
    created = worlds.secretly(
      owner: ines,
      outsiders: [ann],
      () => ines.post_call(Server.authoring.create(mill_lane())),
    )
    draft_id = created.text_at("")
    expect draft_id.size == 32
    try_work(ann, draft_id, [0, 5], [6, 3])
    work(ann, opened(ines, mill_lane()), [0])
  })
}

// List what a lower role may use after `except`, so that a route that's added later is refused too.
const only_for_admins = """
  /_calls/people/* except /_calls/people/list /_calls/people/invite /_calls/people/withdraw
  /_calls/people/set_disabled
  """

// This is called for each of two users, on one server. If the test can't make an export work, it
// prints a line to add here, and a release waits for that.
fn set_up_users(name: Str) -> Customer {
  (user, signed_out, admin) = (joined(name), joined("old-{name}"), signed_in("admin"))
  expect signed_out.post("/_calls/sign_out", "").status() == 204
  ((clerk, _), (leaver, leaver_id)) =
    (invited("clerk-{name}", :instructor), invited("left-{name}", :instructor))
  work(user, opened(admin, mill_lane()), [2], named: 3)
  work(user, opened(admin, mill_lane()), [1])
  Customer {
    people: [user],
    staff: [copy admin, copy clerk],  // They may see every user's data.
    staff_only: [
      "/_calls/people/*", "/_calls/authoring/*", "/_calls/results/*", "/_calls/standings/*",
    ],
    refused: [(signed_out, "/_calls/account/my_name"), (clerk, only_for_admins)],
    leavers: [(leaver, admin.new_call(Server.people.set_disabled(leaver_id, true)))],
  }
}
