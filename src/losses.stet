// Judges each test by what its trainee knew as they chose it, so that luck plays no part.
import ../share/exercise { Tenths }
import ./par { Plan }
import ./search { Reading, Suspects }

// One point, tested while the stretches in `left` were possible. `best` is the point that par
// would have taken, or none if no test was needed.
pub data Judgment { point: Size, left: Suspects, lost: Tenths, best: Size? }

// This isn't given the break, or the test's result.
pub fn judge(plan: Plan, left: Suspects, point: Size) -> Judgment {
  // Rounding up keeps even the smallest loss from passing as a best choice.
  tenths = (10 * plan.detour(left, point)).ceil_div(left.last - left.first + 1)
  Judgment { point, left, lost: Tenths.units(tenths), best: plan.best_point(left) }
}

// Returns a judgment of each test, in order.
pub fn of_search(plan: Plan, readings: [Reading]) -> List<Judgment> {
  List.filled_by(readings.size, i => {
    judge(plan, search.suspects(plan.points.size, readings[..i]), readings[i].point)
  })
}

pub fn total(judgments: [Judgment]) -> Tenths { Tenths.units(judgments.sum(it => it.lost.units)) }
