// Judges each test by what its trainee knew as they chose it, so that luck plays no part.
import ../share/exercise { Tenths }
import ../share/line { Point }
import ./par { Plan }
import ./record
import ./search { Reading, Suspects }

// One point, tested while the stretches in `left` were possible. `best` is the point that par
// would have taken, or none if no test was needed.
pub data Judgment { point: Size, left: Suspects, lost: Tenths, best: Size? }

// Whether this has the loss and the best point that the rules give for its choice.
pub spec fn Judgment.is_fair(self, points: [Point]) -> Bool {
  @lost.units == record.tenths_lost(points, @left, @point) and @lost >= 0 and match @best {
    some(best) => record.is_best_point(points, @left, best)
    none => @left.first == @left.last
  }
}

// Whether each test has a fair judgment, on the stretches that the tests before it had left.
pub spec fn are_of(judgments: [Judgment], points: [Point], readings: [Reading]) -> Bool {
  judgments.size == readings.size and every i, judgment in judgments {
    judgment.point == readings[i].point
      and judgment.left == search.suspects(points.size, readings[..i])
      and judgment.is_fair(points)
  }
}

// This isn't given the break, or the test's result.
pub fn judge(plan: Plan, left: Suspects, point: Size) -> Judgment {
  claim result.point == point and result.left == left and result.is_fair(plan.points)

  // A test loses nothing just when one was needed, and no other point had a better outlook.
  claim (result.lost == 0)
    == (left.first < left.last and every other in 0..plan.points.size {
      record.outlook(plan.points, left, point) <= record.outlook(plan.points, left, other)
    })

  // One whose result was already settled loses its whole cost.
  claim if not (left.first <= point < left.last) {
    result.lost.units == 10 * plan.points[point].minutes
  }

  proof record.fewest_is_the_best_outlook(plan.points, left)

  // Rounding up keeps even the smallest loss from passing as a best choice.
  tenths = (10 * plan.detour(left, point)).ceil_div(left.last - left.first + 1)
  Judgment { point, left, lost: Tenths.units(tenths), best: plan.best_point(left) }
}

// Returns a judgment of each test, in order.
pub fn of_search(plan: Plan, readings: [Reading]) -> List<Judgment> {
  claim are_of(result, plan.points, readings)

  List.filled_by(readings.size, i => {
    judge(plan, search.suspects(plan.points.size, readings[..i]), readings[i].point)
  })
}

pub fn total(plan: Plan, readings: [Reading]) -> Tenths {
  claim result.units == record.total_tenths_lost(plan.points, readings) and result >= 0

  Tenths.units(of_search(plan, readings).sum(it => it.lost.units))
}

// Two trainees who choose the same point after the same readings lose the same, whatever they then
// hear and whatever they do next.
pub proof fn luck_plays_no_part(
  points: [Point],
  one: [Reading],
  other: [Reading],
  judged: [Judgment],
  other_judged: [Judgment],
  i: Size,
) {
  require are_of(judged, points, one) and are_of(other_judged, points, other)
  require i < one.size
    and i < other.size
    and one[..i] == other[..i]
    and one[i].point == other[i].point
  claim judged[i] == other_judged[i]
}
