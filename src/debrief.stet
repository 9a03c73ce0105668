// The choices that cost a class the most on one exercise, for its instructor to go over.
import server/backend { User }
import ../share/exercise { Tenths }
import ./access
import ./losses { Judgment }
import ./par
import ./state { State }

const choices_listed = 3

// One point, as tested by these many trainees with the same stretches still possible.
pub data CostlyChoice { judgment: Judgment, trainees: Int, total: Tenths }

// Everyone's tests count, whatever their outcome. This fails for a trainee.
pub fn costliest_choices(db: State, user: User, id: Str) -> List<CostlyChoice> {
  attempts = access.attempts(db, user, id)
  plan = par.best_plan(access.exercise(db, user, id).points)
  costliest(attempts.flat_map(((_, attempt)) => losses.of_search(plan, attempt.readings)))
}

// Nobody tests a point twice, so equal judgments come from different trainees.
fn costliest(judgments: [Judgment]) -> List<CostlyChoice> {
  var counts = Map<Judgment, Int>()
  for judgment in judgments {
    if judgment.lost > 0 { counts.get_or_insert(judgment, 0) += 1 }
  }

  var choices = counts.map((judgment, trainees) => {
    CostlyChoice { judgment, trainees, total: judgment.lost * trainees }
  })

  choices.sort_by(
    it => (-it.total, it.judgment.point, it.judgment.left.first, it.judgment.left.last)
  )
  choices.truncate(choices_listed)
  choices
}
