// What a trainee's tests show about where the break is, and what their diagnosis earns.
// share/line.stet says how points and stretches are numbered.

pub data Reading { key point: Size, has_tone: Bool }

pub fn take_reading(point: Size, broken: Size) -> Reading {
  // Points before the break always have a tone, and points after it never do.
  claim result.point == point and result.has_tone == is_connected(point, broken)

  Reading { point, has_tone: point < broken }
}

// A tone reaches a point if none of the stretches on its way from the exchange is the broken one.
spec fn is_connected(point: Int, broken: Int) -> Bool {
  every stretch in 0..=point { stretch != broken }
}

// Whether a break in this stretch would have given these readings.
pub spec fn is_possible(stretch: Int, point_count: Int, readings: [Reading]) -> Bool {
  0 <= stretch <= point_count
    and every reading in readings { reading.has_tone == (reading.point < stretch) }
}

// The stretches that could still be the broken one. They're always next to each other.
pub data Suspects { first: Int, last: Int }

// Whether these are all of the stretches that the readings leave possible, and no others.
pub spec fn Suspects.are_left_by(self, point_count: Int, readings: [Reading]) -> Bool {
  every stretch: Int {
    (@first <= stretch <= @last) == is_possible(stretch, point_count, readings)
  }
}

// Each end is the line's own, or is next to a tested point, which a review may name.
pub spec fn Suspects.end_at_tests(self, point_count: Int, readings: [Reading]) -> Bool {
  (@first == 0 or any it in readings { it.has_tone and it.point == @first - 1 })
    and (@last == point_count or any it in readings { not it.has_tone and it.point == @last })
    and @first >= 0
    and @last <= point_count
    and every it in readings {
      if it.has_tone { it.point < @first } else { it.point >= @last }
    }
}

pub fn suspects(point_count: Size, readings: [Reading]) -> Suspects {
  claim result.are_left_by(point_count, readings)
  claim result.end_at_tests(point_count, readings)

  var left = Suspects { first: 0, last: point_count }
  for reading in readings {
    if reading.has_tone {
      left.first = max(left.first, reading.point + 1)
    } else {
      left.last = min(left.last, reading.point)
    }
  }

  left
}

pub type Credit = full | lucky | wrong

pub fn credit(point_count: Size, readings: [Reading], named: Size, broken: Size) -> Credit {
  // Full credit goes to just those who name the break, and whose tests leave no other stretch.
  claim (result == :full)
    == (named == broken and every stretch: Int {
      is_possible(stretch, point_count, readings) == (stretch == named)
    })

  claim (result == :wrong) == (named != broken)

  left = suspects(point_count, readings)
  if named != broken { return :wrong }

  // If a second stretch is left, then one is left next to the one that they named.
  prove is_possible(named, point_count, readings) == (left.first <= named <= left.last)
  prove is_possible(named - 1, point_count, readings) == (left.first <= named - 1 <= left.last)
  prove is_possible(named + 1, point_count, readings) == (left.first <= named + 1 <= left.last)
  if left.first == named and left.last == named { :full } else { :lucky }
}

// True readings never lead a trainee away from the break.
pub proof fn the_break_stays_a_suspect(point_count: Size, readings: [Reading], broken: Size) {
  require broken <= point_count
  require every reading in readings { reading == take_reading(reading.point, broken) }
  claim suspects(point_count, readings).first <= broken <= suspects(point_count, readings).last
}

// Nobody can guess their way to full credit. If a break elsewhere would have given the same
// readings, they don't get it.
pub proof fn a_guess_is_never_enough(
  point_count: Size,
  readings: [Reading],
  named: Size,
  broken: Size,
  elsewhere: Size,
) {
  require elsewhere <= point_count and elsewhere != named
  require every reading in readings { reading == take_reading(reading.point, elsewhere) }
  claim credit(point_count, readings, named, broken) != :full
}
