// Who may see and do what. Queries and mutations get their rows from these functions, and don't
// test the user themselves.
import server/backend { User }
import ./roles { Role }
import ./state { Exercise, State }

fn is_instructor(user: User) -> Bool { user.role >= Role.instructor.rank() }

fn may_see(user: User, saved: Exercise) -> Bool { saved.stage != :draft or is_instructor(user) }

// Returns the exercises that the user may see, with their ids, newest first.
pub fn exercises(db: State, user: User) -> List<(Text, Exercise)> {
  db.exercises.all().reversed().to_list().filter(((_, saved)) => may_see(user, saved))
}
