// The list of exercises, and what each person is shown when they open one.
import server/backend { User }
import ../share/exercise { Stage }
import ../share/line { Point }
import ./access
import ./authoring { Authored }
import ./results { Results }
import ./reviews { Review }
import ./search { Reading }
import ./state { Exercise, State }

pub data Listed { key id: Text, title: Text, points: List<Point>, stage: Stage }

export query list(user: User, db: State) -> List<Listed> {
  access.exercises(db, user).map(((id, saved)) => Listed {
    id,
    title: saved.title,
    points: saved.points,
    stage: saved.stage,
  })
}

// All that a trainee knows while they're looking for the break.
pub data Job { id: Text, title: Text, report: Text, points: List<Point>, readings: List<Reading> }

// An exercise has one address for everyone, so that an instructor can pass it on.
pub type Showing = teaching(Authored, Results) | working(Job) | reviewing(Review)

export query show(user: User, db: State, id: Text) -> Showing {
  if authoring.find(db, user, id) is some(authored) {
    return :teaching(authored, results.of_exercise(db, user, id))
  }

  attempt = access.own_attempt(db, user, id)
  if reviews.find(db, user, id, attempt) is some(review) { return :reviewing(review) }
  Exercise { title, report, points, .. } = access.exercise(db, user, id)
  :working(Job { id, title, report, points, readings: attempt.readings })
}
