// Who may see and do what. Queries and mutations get their rows from these functions, and don't
// test the user themselves.
import calls
import server/backend { User }
import server/private_rows
import ./roles { Role }
import ./state { Exercise, State }

fn is_instructor(user: User) -> Bool { user.role >= Role.instructor.rank() }

fn may_see(user: User, saved: Exercise) -> Bool { saved.stage != :draft or is_instructor(user) }

// Returns the exercises that the user may see, with their ids, newest first.
pub fn exercises(db: State, user: User) -> List<(Text, Exercise)> {
  db.exercises.all().reversed().to_list().filter(((_, saved)) => may_see(user, saved))
}

// To a trainee, a draft looks just like an exercise that doesn't exist.
pub fn exercise(db: State, user: User, id: Str) -> Exercise {
  claim if succeeds and result.stage == :draft { user.role >= Role.instructor.rank() }

  if db.exercises.get(id) is some(saved) and may_see(user, saved) { return saved }
  fail calls.not_found("That exercise isn't here. It may have been deleted.")
}

// Returns none if the break is still hidden from this user.
pub fn broken_stretch(db: State, user: User, id: Str) -> Size? {
  claim if result is not none { user.role >= Role.instructor.rank() }

  if not is_instructor(user) { return none }
  stored = try db.breaks.get(id)
  stored.read(private_rows.read_as(id))
}
