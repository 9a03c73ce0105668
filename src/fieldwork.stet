// What a trainee does on an open exercise: test points, and then name the broken stretch.
import calls
import server/backend { User }
import server/private_rows { Private }
import ./access
import ./state { State }

export mutation test_point(user: User, edit db: State, id: Text, point: Size) {
  exercise = access.exercise_to_work_on(db, user, id)
  if point >= exercise.points.size { fail calls.invalid("That point isn't on this line.") }

  var attempt = access.own_attempt(db, user, id)
  if attempt.readings.any(reading => reading.point == point) {
    fail calls.invalid("You've already tested that point, so you weren't charged again.")
  }

  attempt.readings.push(access.reading_at(db, id, point))
  db.attempts.put((id, user.id), Private(user.id, attempt))
}

export mutation diagnose(user: User, edit db: State, id: Text, stretch: Size) {
  exercise = access.exercise_to_work_on(db, user, id)
  if stretch > exercise.points.size { fail calls.invalid("That stretch isn't on this line.") }

  var attempt = access.own_attempt(db, user, id)
  attempt.named = stretch
  db.attempts.put((id, user.id), Private(user.id, attempt))
}
