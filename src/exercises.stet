// The list of exercises, and what each person is shown when they open one.
import server/backend { User }
import ../share/exercise { Stage }
import ../share/line { Point }
import ./access
import ./authoring { Authored }
import ./state { State }

pub data Listed { key id: Text, title: Text, points: List<Point>, stage: Stage }

export query list(user: User, db: State) -> List<Listed> {
  access.exercises(db, user).map(((id, saved)) => Listed {
    id,
    title: saved.title,
    points: saved.points,
    stage: saved.stage,
  })
}

// An exercise has one address for everyone, so that an instructor can pass it on.
pub type Showing = teaching(Authored) | working

export query show(user: User, db: State, id: Text) -> Showing {
  :teaching(authoring.find(db, user, id) else return :working)
}
