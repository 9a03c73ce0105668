import ../share/line { Points, points_costing }
import ./par { ShortLine, every_plans_total }
import ./search { readings_at }

fn judged(costs: [Int], tested: [Size], broken: Size) -> List<Judgment> {
  of_search(par.best_plan(points_costing(costs)), readings_at(tested, broken))
}

// Gives each test's loss and its best point, which counts from 0.
fn on_mill_lane(tested: [Size], broken: Size = 3) -> List<(Tenths, Size?)> {
  judged([4, 8, 32, 2, 16], tested, broken).map(it => (it.lost, it.best))
}

// The outlooks of P1 to P5 are 25⅔, 26⅔, 43, 24⅔ and 35 minutes.
test "a first test loses its outlook less the best, wherever the break is" {
  broken: Size = each(0..=5)
  expect List.filled_by(5, point => on_mill_lane([point], broken: broken)[0])
    == [(1.0, 3), (2.0, 3), (18.4, 3), (0.0, 3), (10.4, 3)]
}

test "a later test is judged on the stretches that were left" {
  expect on_mill_lane([3, 1, 2]) == [(0.0, 3), (0.0, 1), (0.0, 2)]
  expect on_mill_lane([3, 2]) == [(0.0, 3), (13.0, 1)]
}

test "a point that's as good as par's loses nothing" {
  expect on_mill_lane([3, 0, 1, 2]) == [(0.0, 3), (0.0, 1), (0.0, 1), (0.0, 2)]
}

test "a test that told nothing new loses its whole cost, even with one stretch left" {
  expect on_mill_lane([2, 0, 3, 4]) == [(18.4, 3), (4.0, 3), (0.0, 3), (16.0, none)]
}

test "each loss is rounded up before they're added" {
  expect judged([6, 5], [0, 1], 2).map(it => (it.lost, it.best)) == [(0.4, 1), (0.0, 1)]

  walk = judged(List.filled(20, 5), List.filled_by(19, point => point), 18)
  expect walk[0].lost == 3.6 and walk[0].best == 9 and walk.sum(it => it.lost.units) == 499
  expect walk.filter(it => it.lost == 0).map(it => it.point) == [18]
}

test "the best plan loses nothing, wherever the break is" (points: Points) {
  plan = par.best_plan(points)
  for broken in 0..=points.size {
    tested = plan.route(broken).map(step => Size(step.point))
    expect of_search(plan, readings_at(tested, broken))
      .all(it => it.lost == 0 and it.best == it.point)
  }
}

// ## A slow model, which tries every plan

// The fewest minutes that leave one of these stretches, added up over them.
fn fewest_for(costs: [Int], possible: [Int]) -> Int {
  if possible.is_empty() { return 0 }
  every_plans_total(costs[possible[0]..possible[possible.size - 1]]).min() else panic("no plan")
}

fn outlook_for(costs: [Int], possible: [Int], point: Int) -> Int {
  costs[point] * possible.size
    + fewest_for(costs, possible.filter(it => it <= point))
    + fewest_for(costs, possible.filter(it => it > point))
}

// Returns what a test loses with these stretches possible, and the best point.
pub fn model_judgment(costs: [Int], possible: [Int], point: Int) -> (Tenths, Int?) {
  if possible.size == 1 { return (Tenths(costs[point]), none) }
  ranked = List
    .filled_by(costs.size, other => {
      unevenness = (possible.count(it => it <= other) - possible.count(it => it > other)).abs()
      (outlook_for(costs, possible, other), unevenness, Int(other))
    })
    .sorted()

  (best_outlook, _, best) = ranked[0]
  behind = outlook_for(costs, possible, point) - best_outlook
  (Tenths.from_ratio(behind, possible.size, :up) else panic("too large"), best)
}

test "every choice on a short line is judged as the model says" (minutes: ShortLine) {
  // Costs of 1 to 3 minutes often tie.
  for costs in [minutes.map(it => Int(it)), minutes.map(it => Int(it) % 3 + 1)] {
    plan = par.best_plan(points_costing(costs))
    for first in 0..=costs.size {
      for last in first..=costs.size {
        possible = List.filled_by(last - first + 1, offset => first + offset)
        for point in 0..costs.size {
          Judgment { lost, best, .. } = judge(plan, Suspects { first, last }, point)
          expect (lost, best.map(it => Int(it))) == model_judgment(costs, possible, point)
        }
      }
    }
  }
}
