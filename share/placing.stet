// Where the break goes when two instructors' edits to a draft meet. The form merges their points
// and the break's letter separately, so the letter may come to mean a stretch that neither chose.
import ./line { Point }

// A stretch, by the ids of its two points. None stands for the exchange, or for the house.
pub data Ends { near: Int?, far: Int? }

// A stretch of some line, by its number there and by its ends.
pub data Place { stretch: Size, ends: Ends }

pub fn Place.on(points: [Point], stretch: Size) -> Place {
  Place { stretch, ends: Ends { near: points.get(stretch - 1)?.id, far: points.get(stretch)?.id } }
}

// Where the editor's user last had the break, and where the saved draft had it then.
pub data Placing { mine: Place, saved: Place }

// Returns the stretch that has the break, given the form's points and letter, and where the saved
// draft has it now.
pub fn Placing.stretch_on(self, points: [Point], letter: Size, theirs: Place) -> Size {
  // A break that both have between the same two points stays there, whatever its letter.
  claim if points.all_distinct(point => point.id) and @mine.ends == theirs.ends {
    every stretch in 0..=points.size {
      if Place.on(points, stretch).ends == theirs.ends { result == stretch }
    }
  }

  wanted = if @is_kept(letter, theirs) { @mine.ends } else { theirs.ends }
  (first, last) = (wanted.first_stretch(points), wanted.last_stretch(points))

  // Points can come between its ends, as when "Use theirs" brings one back.
  if first is some(low) and last is some(high) {
    for stretch in low..=high {
      if Place.on(points, stretch).ends == theirs.ends { return stretch }
    }
  }

  if wanted.near is not none and first is some(stretch) { return stretch }
  if wanted.far is not none and last is some(stretch) { return stretch }
  letter
}

// Whether the break goes by `mine`. The form asks whose to keep only if the two have given it
// different new letters, and the letter that it then holds is the answer.
fn Placing.is_kept(self, letter: Size, theirs: Place) -> Bool {
  if @mine.stretch == @saved.stretch { return theirs.ends == @saved.ends }
  is_asked = theirs.stretch != @saved.stretch and theirs.stretch != @mine.stretch
  letter == @mine.stretch and (is_asked or @mine.ends != @saved.ends)
}

fn Ends.first_stretch(self, points: [Point]) -> Size? {
  id = @near else return 0
  (try points.find_where(point => point.id == id)) + 1
}

fn Ends.last_stretch(self, points: [Point]) -> Size? {
  id = @far else return points.size
  points.find_where(point => point.id == id)
}
