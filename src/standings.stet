// How each trainee has done over all of the exercises.
import fields
import server/backend { Staff, User }
import ./access
import ./results { Score }
import ./state { State }

// `minutes` and `over_par` cover just the exercises that earned full credit, so that a quick guess
// can't flatter anyone. They're none if there are no such exercises.
pub data Standing {
  key trainee_id: Text,
  name: Text,
  started: Int = 0,
  full_credits: Int = 0,
  wasted_minutes: Int = 0,
  minutes: Int? = none,
  over_par: Int? = none,
}

pub Standing is fields.Fields

// Those with the most full credits come first, and then the quickest against par.
export query list(staff: Staff, db: State) -> List<Standing> {
  user = User.of_staff(staff)
  var standings = Map<Text, Standing>()
  for (id, _) in access.exercises(db, user) {
    found = results.of_exercise(db, user, id)
    for score in found.scores {
      blank = Standing { trainee_id: score.trainee_id, name: score.name }
      standings.get_or_insert(score.trainee_id, blank).add(score, found.par_minutes)
    }
  }

  standings.values().sorted_by(it => (-it.full_credits, it.over_par else 0, it.name[..]))
}

fn Standing.add(edit self, score: Score, par_minutes: Int) {
  @started += 1
  @wasted_minutes += score.wasted_minutes
  if score.outcome != :full { return }
  @full_credits += 1
  @minutes = (@minutes else 0) + score.minutes
  @over_par = (@over_par else 0) + score.minutes - par_minutes
}
