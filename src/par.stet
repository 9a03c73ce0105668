// Par is what the best plan spends on finding a break. That plan doesn't know where the break is,
// and has the fewest minutes on average over every place where it could be. So luck can beat it.
import ../share/line { Point }
import ./record
import ./search { Reading, Suspects }
import ./steps { Step }

// The best point to test next. `total` is the minutes from there on, added up over the suspects.
data Choice { point: Size, total: Int }

// A choice for each run of two or more stretches.
type Choices = Map<Suspects, Choice>

pub type Plan { pub readonly points: List<Point>, choices: Choices }
  claim are_best(@points, @choices)

spec fn are_best(points: [Point], choices: Choices) -> Bool {
  every left, choice in choices {
    0 <= left.first and left.last <= points.size and choice.is_best(points, left)
  }
}

spec fn Choice.is_best(self, points: [Point], left: Suspects) -> Bool {
  record.is_best_point(points, left, @point)
    and @total == record.fewest(points, left.first, left.last)
}

// Short runs are planned first, since a test splits a run into two shorter ones.
pub fn best_plan(points: [Point]) -> Plan {
  claim result.points == points

  var choices: Choices = Map()
  for length in 1..=points.size {
    invariant are_best(points, choices)

    for first in 0..=points.size - length {
      left = Suspects { first, last: first + length }
      choices[left] = best_choice(points, choices, left)
    }
  }

  Plan { points, choices }
}

// Returns none once there's only one stretch left.
pub fn Plan.best_point(self, left: Suspects) -> Size? { @choices.get(left)?.point }

// Returns the tests that the best plan makes when this stretch is the broken one.
pub fn Plan.route(self, broken: Size) -> List<Step> {
  var readings = List<Reading>()
  while @best_point(search.suspects(@points.size, readings)) is some(point) {
    readings.push(search.take_reading(point, broken))
  }

  steps.replay(@points, readings)
}

pub fn Plan.minutes(self, broken: Size) -> Int { steps.totals(@route(broken)).minutes }

// Par for a line and its break, as record.stet's claims use it.
pub fn minutes(points: [Point], broken: Size) -> Int { best_plan(points).minutes(broken) }

// How many more minutes it takes to begin at this point than at the best one, added up over the
// suspects.
pub fn Plan.detour(self, left: Suspects, point: Size) -> Int {
  outlook(@points, @choices, left, point) - total_for(@choices, left.first, left.last)
}

// A tie goes to the point that's nearest the middle, since halving is the habit to learn.
fn best_choice(points: [Point], choices: Choices, left: Suspects) -> Choice {
  proved require are_best(points, choices)
  claim result.is_best(points, left)

  proof record.fewest_is_the_best_outlook(points, left)
  Suspects { first, last } = left
  offered = List.filled_by(last - first, offset => {
    point = first + offset
    Choice { point, total: outlook(points, choices, left, point) }
  })

  offered.min_by(choice => (choice.total, (2 * choice.point + 1 - first - last).abs()))
    else panic("a run has a point inside it")
}

// The minutes for this test and the best ones after it, added up over the suspects.
fn outlook(points: [Point], choices: Choices, left: Suspects, point: Size) -> Int {
  proved require are_best(points, choices)
  claim result == record.outlook(points, left, point)

  Suspects { first, last } = left
  later = if first <= point < last {
    total_for(choices, first, point) + total_for(choices, point + 1, last)
  } else {
    total_for(choices, first, last)
  }

  points[point].minutes * (last - first + 1) + later
}

fn total_for(choices: Choices, first: Int, last: Int) -> Int {
  if first == last { return 0 }
  choices.get(Suspects { first, last })?.total else panic("shorter runs are planned first")
}
