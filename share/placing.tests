// The examples in placing.stet. src/placing.tests plays two instructors' edits in the editor.
import ./line { points_costing }

// P1 to P5, less the points with these numbers.
fn without(numbers: [Int]) -> List<Point> {
  points_costing([5, 5, 5, 5, 5]).filter(point => not numbers.has(point.id + 1))
}

// A stretch of the whole line, or of what's left of it.
fn place(letter: u8, removed: [Int] = []) -> Place { Place.on(without(removed), letter - 'A') }

// I've put the break here, in an edit of a draft that had it in D, between P3 and P4.
fn put_in(mine: Place) -> Placing { Placing { mine, saved: place('D') } }

test "if each removes a point before the break, it stays between the same two" {
  (mine, theirs) = (place('C', removed: [1]), place('C', removed: [2]))
  expect put_in(mine).stretch_on(without([1, 2]), 2, theirs) == 1
}

test "if I've left the break's number alone, it's theirs once they've moved it" {
  placing = put_in(place('D', removed: [4]))
  expect placing.goes_by_mine(3, place('D'))
  expect not placing.goes_by_mine(4, place('E'))
}

test "if the form has asked whose number to keep, the break goes by the answer" {
  for mine in [place('A'), place('C', removed: [1])] {
    expect put_in(mine).goes_by_mine(mine.stretch, place('E'))
    expect not put_in(mine).goes_by_mine(4, place('E'))
  }
}

test "if the form hasn't asked, the break is mine only if I've moved it" {
  expect put_in(place('C')).goes_by_mine(2, each(place('D'), place('C', removed: [1])))
  expect not put_in(place('C', removed: [1])).goes_by_mine(2, place('C'))
}

test "a break that has lost a point stays beside the other, and with neither it keeps its number" {
  (placing, theirs) = (put_in(place('D')), place('D'))
  expect placing.stretch_on(without([1, 4]), 0, theirs) == 2  // after P3
  expect placing.stretch_on(without([1, 3]), 0, theirs) == 1  // before P4
  expect placing.stretch_on(without([3, 4]), 0, theirs) == 0
}
