// The list of exercises that everyone starts from.
import server/backend { User }
import ../share/exercise { Stage }
import ../share/line { Point }
import ./access
import ./state { State }

pub data Listed { key id: Text, title: Text, points: List<Point>, stage: Stage }

export query list(user: User, db: State) -> List<Listed> {
  access.exercises(db, user).map(((id, saved)) => Listed {
    id,
    title: saved.title,
    points: saved.points,
    stage: saved.stage,
  })
}
