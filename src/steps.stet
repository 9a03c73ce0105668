// Replays a search for the review, one test at a time.
import ../share/line { Point }
import ./record
import ./search { Reading, Suspects, is_possible, suspects }

// One test, with the stretches that were possible before it and after it.
pub data Step {
  key point: Int,
  has_tone: Bool,
  minutes: Int,
  before: Suspects,
  after: Suspects,
  is_wasted: Bool,
}

pub fn replay(points: [Point], readings: [Reading]) -> List<Step> {
  // Every test is there once, in order, at its own point's cost.
  claim result.size == readings.size
  claim every i, step in result {
    step.point == readings[i].point
      and step.has_tone == readings[i].has_tone
      and points.get(step.point)?.minutes == step.minutes
  }

  // `before` is what the earlier tests left possible, and `after` counts this test too.
  claim every i, step in result {
    step.before.are_left_by(points.size, readings[..i])
      and step.after.are_left_by(points.size, readings[..i + 1])
  }

  // The rule, as record.stet has it: a test is wasted just if an earlier one had settled its
  // result. The totals are proved from this.
  claim every i, step in result { step.is_wasted == record.was_settled(readings, i) }

  // The review agrees with itself: it says "Nothing new" just where it draws no stretch as ruled
  // out.
  claim every i, step in result {
    step.is_wasted
      == (suspects(points.size, readings[..i]) == suspects(points.size, readings[..i + 1]))
  }

  // The harm, which doesn't rely on `was_settled` or `suspects` being right: nobody is told that a
  // test was a waste if it ruled out a stretch.
  claim every i, step in result {
    every stretch: Int {
      if step.is_wasted and is_possible(stretch, points.size, readings[..i]) {
        step.has_tone == (step.point < stretch)
      }
    }
  }

  List.filled_by(readings.size, i => {
    Reading { point, has_tone } = readings[i]
    before = suspects(points.size, readings[..i])
    after = suspects(points.size, readings[..i + 1])
    Step {
      point,
      has_tone,
      minutes: points[point].minutes,
      before,
      after,
      is_wasted: before == after,
    }
  })
}

pub data Totals { tests: Int, minutes: Int, wasted_tests: Int, wasted_minutes: Int }

pub fn totals(steps: [Step]) -> Totals {
  wasted = steps.filter(step => step.is_wasted)
  Totals {
    tests: steps.size,
    minutes: steps.sum(step => step.minutes),
    wasted_tests: wasted.size,
    wasted_minutes: wasted.sum(step => step.minutes),
  }
}

pub spec fn Totals.are_of(self, points: [Point], readings: [Reading]) -> Bool {
  @tests == readings.size
    and @minutes == record.minutes(points, readings)
    and @wasted_tests == record.wasted_tests(readings)
    and @wasted_minutes == record.wasted_minutes(points, readings)
}

// What a trainee has spent on these tests.
pub fn spent(points: [Point], readings: [Reading]) -> Totals {
  claim result.are_of(points, readings)

  taken = replay(points, readings)
  proof waste_adds_up(points, readings, taken, taken.size)
  totals(taken)
}

proof fn waste_adds_up(points: [Point], readings: [Reading], taken: [Step], count: Int) {
  require 0 <= count <= taken.size and taken.size == readings.size
  require every i, step in taken {
    step.is_wasted == record.was_settled(readings, i)
      and step.minutes == record.cost(points, readings[i])
  }

  claim taken[..count].filter(step => step.is_wasted).size
    == range_list(0, count).count(i => record.was_settled(readings, i))
  claim taken[..count].filter(step => step.is_wasted).sum(step => step.minutes)
    == range_list(0, count)
      .sum(i => if record.was_settled(readings, i) { record.cost(points, readings[i]) } else { 0 })

  if count > 0 { waste_adds_up(points, readings, taken, count - 1) }
}
