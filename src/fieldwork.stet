// What a trainee does on an open exercise: test points, and then name the broken stretch.
import calls
import server/backend { User }
import server/private_rows { Private }
import ./access
import ./record
import ./roles { Role }
import ./search { Reading }
import ./state { Attempt, State }

spec fn may_work(db: State, user: User, id: Text) -> Bool {
  user.role < Role.instructor.rank()
    and db.exercises.row(id)?.stage == :open
    and record.work(db, id, user.id).named is none
}

export mutation test_point(user: User, edit db: State, id: Text, point: Size) {
  spec was = record.work(old db, id, user.id)
  spec is_new_point =
    point < record.line(old db, id).size and not was.readings.any(it => it.point == point)
  claim succeeds == (may_work(old db, user, id) and is_new_point)

  // It adds one true reading, at the point that was asked for.
  claim if succeeds {
    now = record.work(db, id, user.id)
    record.broken(db, id) is some(broken)
      and identical(now.readings, was.readings + [Reading { point, has_tone: point < broken }])
      and now.named is none
      and db.attempts.differs_only_at(old db.attempts, (id, user.id))
  }

  exercise = access.exercise_to_work_on(db, user, id)
  if point >= exercise.points.size { fail calls.invalid("That point isn't on this line.") }

  var attempt = access.own_attempt(db, user, id)
  if attempt.readings.any(reading => reading.point == point) {
    fail calls.invalid("You've already tested that point, so you weren't charged again.")
  }

  attempt.readings.push(access.reading_at(db, id, point))
  db.attempts.put((id, user.id), Private(user.id, attempt))
}

export mutation diagnose(user: User, edit db: State, id: Text, stretch: Size) {
  claim succeeds == (may_work(old db, user, id) and stretch <= record.line(old db, id).size)
  claim if succeeds {
    record.work(db, id, user.id) == Attempt { ..record.work(old db, id, user.id), named: stretch }
      and db.attempts.differs_only_at(old db.attempts, (id, user.id))
  }

  exercise = access.exercise_to_work_on(db, user, id)
  if stretch > exercise.points.size { fail calls.invalid("That stretch isn't on this line.") }

  var attempt = access.own_attempt(db, user, id)
  attempt.named = stretch
  db.attempts.put((id, user.id), Private(user.id, attempt))
}
