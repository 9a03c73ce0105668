// Replays a search for the review, one test at a time.
import ../share/line { Point }
import ./search { Reading, Suspects, is_possible, suspects }

// One test, with the stretches that were possible before it and after it.
pub data Step {
  key point: Int,
  has_tone: Bool,
  minutes: Int,
  before: Suspects,
  after: Suspects,
  is_wasted: Bool,
}

pub fn replay(points: [Point], readings: [Reading]) -> List<Step> {
  // Every test is there once, in order, at its own point's cost.
  claim result.size == readings.size
  claim every i, step in result {
    step.point == readings[i].point
      and step.has_tone == readings[i].has_tone
      and points.get(step.point)?.minutes == step.minutes
  }

  // `before` is what the earlier tests left possible, and `after` counts this test too.
  claim every i, step in result {
    step.before.are_left_by(points.size, readings[..i])
      and step.after.are_left_by(points.size, readings[..i + 1])
  }

  // Nobody is told that a test was a waste if it ruled out a stretch.
  claim every i, step in result {
    every stretch: Int {
      if step.is_wasted and is_possible(stretch, points.size, readings[..i]) {
        step.has_tone == (step.point < stretch)
      }
    }
  }

  // A test told them nothing new just if it left the same stretches as the tests before it.
  claim every i, step in result {
    step.is_wasted
      == (suspects(points.size, readings[..i]) == suspects(points.size, readings[..i + 1]))
  }

  List.filled_by(readings.size, i => {
    Reading { point, has_tone } = readings[i]
    before = suspects(points.size, readings[..i])
    after = suspects(points.size, readings[..i + 1])
    Step {
      point,
      has_tone,
      minutes: points[point].minutes,
      before,
      after,
      is_wasted: before == after,
    }
  })
}

pub data Totals { tests: Int, minutes: Int, wasted_tests: Int, wasted_minutes: Int }

pub fn totals(steps: [Step]) -> Totals {
  wasted = steps.filter(step => step.is_wasted)
  Totals {
    tests: steps.size,
    minutes: steps.sum(step => step.minutes),
    wasted_tests: wasted.size,
    wasted_minutes: wasted.sum(step => step.minutes),
  }
}
