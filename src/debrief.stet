// The choices that cost a class the most on one exercise, for its instructor to go over.
import server/backend { User }
import ../share/exercise { Tenths }
import ./access
import ./losses { Judgment }
import ./par
import ./state { State }

const choices_listed = 3

// One point, as tested by these many trainees with the same stretches still possible.
pub data CostlyChoice { judgment: Judgment, trainees: Int, total: Tenths }

// Everyone's tests count, whatever their outcome. This fails for a trainee.
pub fn costliest_choices(db: State, user: User, id: Str) -> List<CostlyChoice> {
  attempts = access.attempts(db, user, id)
  plan = par.best_plan(access.exercise(db, user, id).points)
  costliest(attempts.flat_map(((_, attempt)) => losses.of_search(plan, attempt.readings)))
}

// Nobody tests a point twice, so equal judgments come from different trainees.
fn costliest(judgments: [Judgment]) -> List<CostlyChoice> {
  claim result.size <= 3 and result.all_distinct(it => it.judgment)
  claim every it in result {
    it.judgment.lost > 0
      and it.trainees > 0
      and it.trainees == judgments.count_of(it.judgment)
      and it.total.units == it.judgment.lost.units * it.trainees
  }

  claim every i in 1..result.size { result[i - 1].total >= result[i].total }

  // A choice that lost anything is left out only for three that lost at least as much.
  claim every judgment in judgments {
    judgment.lost <= 0
      or result.any(it => it.judgment == judgment)
      or (result.size == 3
        and result[2].total.units >= judgment.lost.units * judgments.count_of(judgment))
  }

  var counts = Map<Judgment, Int>()
  for done, judgment in judgments {
    invariant every it: Judgment {
      (counts.get(it) else 0) == if it.lost > 0 { judgments[..done].count_of(it) } else { 0 }
    }

    invariant every _, count in counts { count > 0 }

    if judgment.lost > 0 { counts.get_or_insert(judgment, 0) += 1 }
  }

  var choices = counts.map((judgment, trainees) => {
    CostlyChoice { judgment, trainees, total: judgment.lost * trainees }
  })

  choices.sort_by(
    it => (-it.total, it.judgment.point, it.judgment.left.first, it.judgment.left.last)
  )
  choices.truncate(choices_listed)
  choices
}
