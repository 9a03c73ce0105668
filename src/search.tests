pub fn readings_at(points: [Size], broken: Size) -> List<Reading> {
  points.map(point => take_reading(point, broken))
}

test "points before the break have a tone, and points after it don't" {
  expect readings_at([0, 1, 2], 0).map(it => it.has_tone) == [false, false, false]
  expect readings_at([0, 1, 2], 2).map(it => it.has_tone) == [true, true, false]
  expect readings_at([0, 1, 2], 3).map(it => it.has_tone) == [true, true, true]
}

test "tests narrow the search from both ends, in whatever order they come" {
  expect suspects(5, []) == Suspects { first: 0, last: 5 }
  expect suspects(5, readings_at([0, 4, 1], 3)) == Suspects { first: 2, last: 4 }
  expect suspects(5, readings_at([1, 0, 3, 4], 3)) == Suspects { first: 2, last: 3 }
}

test "full credit takes a test on each side of the break" {
  expect credit(3, readings_at([1, 2], 2), 2, 2) == :full
  expect credit(3, readings_at([0, 2], 2), 2, 2) == :lucky
  expect credit(3, readings_at([1], 2), 2, 2) == :lucky
  expect credit(3, [], 2, 2) == :lucky
}

test "one test is enough for a break next to the exchange or the house" {
  expect credit(3, readings_at([0], 0), 0, 0) == :full
  expect credit(3, readings_at([2], 3), 3, 3) == :full
}

test "naming the wrong stretch earns nothing, even after the right tests" {
  expect credit(3, readings_at([1, 2], 2), each(0, 1, 3), 2) == :wrong
}
