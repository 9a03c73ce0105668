// Returns a line of poles that are named P1, P2 and so on.
pub fn points_costing(costs: [Int]) -> Points {
  List.filled_by(costs.size, i => Point { id: i, name: "P{i + 1}", kind: :pole, minutes: costs[i] })
}

test "a line has 1 to 20 points, and no test is free" {
  point = Point { id: 0, name: "P1", kind: :pole, minutes: 5 }
  expect Points.of(List.filled(each(1, 20), point)) is not none
  expect Points.of(List.filled(each(0, 21), point)) is none
  expect Minutes.of(each(-1, 0, 481)) is none
}
