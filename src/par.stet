// Par is what the best plan spends on finding a break. That plan doesn't know where the break is,
// and has the fewest minutes on average over every place where it could be. So luck can beat it.
import ../share/line { Point }
import ./search { Reading, Suspects }
import ./steps { Step }

// The best point to test next. `total` is the minutes from there on, added up over the suspects.
data Choice { point: Size, total: Int }

// A choice for each run of two or more stretches.
type Plan = Map<Suspects, Choice>

// Returns the tests that the best plan makes when this stretch is the broken one.
pub fn route(points: [Point], broken: Size) -> List<Step> {
  plan = best_plan(points)
  var readings = List<Reading>()
  while plan.get(search.suspects(points.size, readings)) is some(choice) {
    readings.push(search.take_reading(choice.point, broken))
  }

  steps.replay(points, readings)
}

pub fn minutes(points: [Point], broken: Size) -> Int { steps.totals(route(points, broken)).minutes }

// Short runs are planned first, since a test splits a run into two shorter ones.
fn best_plan(points: [Point]) -> Plan {
  var plan: Plan = Map()
  for length in 1..=points.size {
    for first in 0..=points.size - length {
      left = Suspects { first, last: first + length }
      plan[left] = best_choice(points, plan, left)
    }
  }

  plan
}

// A tie goes to the point that's nearest the middle, since halving is the habit to learn.
fn best_choice(points: [Point], plan: Plan, left: Suspects) -> Choice {
  Suspects { first, last } = left
  choices = List.filled_by(last - first, offset => {
    point = first + offset
    later = total_for(plan, first, point) + total_for(plan, point + 1, last)
    Choice { point, total: points[point].minutes * (last - first + 1) + later }
  })

  choices.min_by(choice => (choice.total, (2 * choice.point + 1 - first - last).abs()))
    else panic("a run has a point inside it")
}

fn total_for(plan: Plan, first: Int, last: Int) -> Int {
  if first == last { return 0 }
  plan.get(Suspects { first, last })?.total else panic("shorter runs are planned first")
}
