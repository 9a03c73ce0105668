import calls { Edit }
import server/access_test { Customer }
import server/scenarios { anonymous }
import server/two_worlds
import ./account { joined, signed_in }
import ./authoring { as_it_is, mill_lane, opened }
import ./fieldwork { work }
import ./main { play }
import ./people { invited }

// This fails if a user can see or change what's another's, or use what's only for staff. It finds
// each export by itself. All trainees share the opened exercises.
test "each route keeps users apart" with scenarios {
  set_time_limit(5m)
  access_test.run(play, set_up_users, [
    :shared("/_calls/account/join"),
    :shared("/_calls/reset/*"),
    :shared("/_calls/exercises/*"),
    :shared_input("/_calls/fieldwork/*", "id"),
  ])
}

// The test above lets a `:shared` route send anything. This one plays a scene twice, changing only
// a secret, and fails if any route then sends an outsider something different.
test "only staff can tell what a member's email address is" with scenarios {
  set_time_limit(5m)
  two_worlds.run(play, worlds => {
    (admin, (bo, _)) = (signed_in("admin"), invited("bo"))
    _ = worlds.secretly_either(
      owner: admin,
      outsiders: [bo, anonymous()],
      () => admin.post_call(Server.people.invite("Ann", "ann@example.com", :trainee)),
      () => admin.post_call(Server.people.invite("Ann", "amy@example.com", :trainee)),
    )
  })
}

test "no call tells a trainee whether another has tested" with scenarios {
  set_time_limit(5m)
  two_worlds.run(play, worlds => {
    (id, ann, bo, cy) =
      (opened(signed_in("admin"), mill_lane()), joined("ann"), joined("bo"), joined("cy"))
    work(cy, id, [1], named: 3)
    _ = worlds.secretly(
      owner: ann,
      outsiders: [bo, cy, anonymous()],
      () => ann.post_call(Server.fieldwork.test_point(id, 2)),
    )
    work(bo, id, [2])
  })
}

// A test or a diagnosis is meant to tell. Ann's one test has a tone wherever the break is here.
test "no other call tells a trainee where the break is" with scenarios {
  set_time_limit(5m)
  two_worlds.run(
    play,
    worlds => {
      (ines, ann) = (signed_in("admin"), joined("ann"))
      id = ines.send(Server.authoring.create(mill_lane()))
      _ = worlds.secretly_either(
        owner: ines,
        outsiders: [ann, anonymous()],
        () => ines.post_call(
          Server.authoring.update(id, Edit.of(mill_lane(), mill_lane(broken: 1)))
        ),
        () => ines.post_call(
          Server.authoring.update(id, Edit.of(mill_lane(), mill_lane(broken: 5)))
        ),
      )
      ines.send(Server.authoring.open(as_it_is(ines, id)))
      work(ann, id, [0])
    },
    except: ["POST /_calls/fieldwork/test_point", "POST /_calls/fieldwork/diagnose"],
  )
}

// List what a lower role may use after `except`, so that a route that's added later is refused too.
const only_for_admins = """
  /_calls/people/* except /_calls/people/list /_calls/people/invite /_calls/people/withdraw
  /_calls/people/set_disabled
  """

// This is called for each of two users, on one server. If the test can't make an export work, it
// prints a line to add here, and a release waits for that.
fn set_up_users(name: Str) -> Customer {
  (user, signed_out, admin) = (joined(name), joined("old-{name}"), signed_in("admin"))
  expect signed_out.post("/_calls/sign_out", "").status() == 204
  ((clerk, _), (leaver, leaver_id)) =
    (invited("clerk-{name}", :instructor), invited("left-{name}", :instructor))
  work(user, opened(admin, mill_lane()), [2], named: 3)
  work(user, opened(admin, mill_lane()), [1])
  Customer {
    people: [user],
    staff: [copy admin, copy clerk],  // They may see every user's data.
    staff_only: [
      "/_calls/people/*", "/_calls/authoring/*", "/_calls/results/*", "/_calls/standings/*",
    ],
    refused: [(signed_out, "/_calls/account/my_name"), (clerk, only_for_admins)],
    leavers: [(leaver, admin.new_call(Server.people.set_disabled(leaver_id, true)))],
  }
}
