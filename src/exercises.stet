// The list of exercises, and what each person is shown when they open one.
import server/backend { User }
import ../share/exercise { Stage }
import ../share/line { Point }
import ./access
import ./authoring { Authored }
import ./search { Reading }
import ./state { Exercise, State }

pub data Listed { key id: Text, title: Text, points: List<Point>, stage: Stage }

export query list(user: User, db: State) -> List<Listed> {
  access.exercises(db, user).map(((id, saved)) => Listed {
    id,
    title: saved.title,
    points: saved.points,
    stage: saved.stage,
  })
}

// All that a trainee knows while they're looking for the break.
pub data Job { id: Text, title: Text, report: Text, points: List<Point>, readings: List<Reading> }

// An exercise has one address for everyone, so that an instructor can pass it on.
pub type Showing = teaching(Authored) | working(Job)

export query show(user: User, db: State, id: Text) -> Showing {
  if authoring.find(db, user, id) is some(authored) { return :teaching(authored) }
  Exercise { title, report, points, .. } = access.exercise(db, user, id)
  :working(Job { id, title, report, points, readings: access.own_attempt(db, user, id).readings })
}
