import ../share/line { Minutes, Points, points_costing }

test "with equal costs, the best plan halves the line" {
  expect best_plan(points_costing([5, 5, 5, 5, 5, 5, 5])).route(5).map(it => it.point) == [3, 5, 4]
}

test "the best plan goes round a costly point, unless the break is next to it" {
  plan = best_plan(points_costing([5, 60, 5]))
  expect plan.route(3).map(it => it.point) == [0, 2]
  expect plan.route(1).map(it => it.point) == [0, 2, 1]
}

test "the best plan earns full credit, and wastes no test" (points: Points) {
  for broken in 0..=points.size {
    taken = best_plan(points).route(broken)
    expect taken.last()?.after == Suspects { first: broken, last: broken }
    expect not taken.any(step => step.is_wasted)
  }
}

// Lists what each possible plan spends, added up over every place for the break.
pub fn every_plans_total(costs: [Int]) -> List<Int> {
  if costs.is_empty() { return [0] }
  var found = List<Int>()
  for i, cost in costs {
    for near in every_plans_total(costs[..i]) {
      for far in every_plans_total(costs[i + 1..]) {
        found.push(cost * (costs.size + 1) + near + far)
      }
    }
  }

  found
}

pub type ShortLine = List<Minutes> where 1 <= it.size <= 7

test "no other plan is quicker on average" (minutes: ShortLine) {
  costs = minutes.map(it => Int(it))
  spent = List.filled_by(costs.size + 1, broken => best_plan(points_costing(costs)).minutes(broken))
  expect every_plans_total(costs).min() == spent.sum()
}
