import ../share/line { points_costing }
import ./search { readings_at }

test "a test behind a known tone, or beyond a known silence, tells nothing new" {
  steps = replay(points_costing([1, 2, 4, 8, 16]), readings_at([1, 0, 3, 4, 2], 3))
  expect steps.map(it => (it.after.first, it.after.last))
    == [(2, 5), (2, 5), (2, 3), (2, 3), (3, 3)]
  expect steps.map(it => it.is_wasted) == [false, true, false, true, false]
  expect totals(steps) == Totals { tests: 5, minutes: 31, wasted_tests: 2, wasted_minutes: 17 }
}

test "a test that helped at the time isn't wasted, though a later one makes it needless" {
  steps = replay(points_costing([1, 2, 4]), readings_at([0, 1, 2], 3))
  expect totals(steps).wasted_tests == 0
}

type PointOfSix = Int where 0 <= it <= 5

test "a test is wasted just when its result could have been foretold" (tested: List<PointOfSix>) {
  broken: Size = each(0..=6)
  readings = tested.map(point => search.take_reading(point, broken))
  var possible: List<Int> = [0, 1, 2, 3, 4, 5, 6]
  for step in replay(points_costing([1, 1, 1, 1, 1, 1]), readings) {
    expect possible.first() == step.before.first and possible.last() == step.before.last
    results = Set.of(possible.map(stretch => stretch > step.point))
    expect step.is_wasted == (results.size == 1)
    possible.retain(stretch => (stretch > step.point) == step.has_tone)
    expect possible.first() == step.after.first and possible.last() == step.after.last
  }
}
