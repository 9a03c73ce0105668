// Where the break goes in an edit of a draft. Start here.
//
// Stet's form merges a colleague's save into an edit one field at a time. To it, the points and
// the break's stretch number are unrelated, so the number can come to mean a stretch that nobody
// chose. If Ines and Omar each remove a point before a break in stretch 3, both make that 2, but on
// the merged line it should be 1. So an edit also carries a `Placing`, in `Design.placing`, which
// says which two points the break is between.
//
// 1. The editor notes a Placing whenever its user chooses a stretch or changes the points.
// 2. `Placing.stretch_on`, below, finds the break on the merged line. The editor draws that
//    stretch, and `update` in src/authoring.stet saves it.
// 3. If neither instructor put the break there, the editor stops the save once, and says where
//    it will be.
//
// The editor's part of all three is in site/src/form_placing.stet. Both files use these names:
// - `mine` is where the editor's user last put the break.
// - `saved` is where the saved draft had it at that time.
// - `theirs` is where the saved draft has it now, which differs if a colleague has saved since.
// - `form_stretch` is the number in the form's `broken` field, as the merge has left it.
import ./line { Point }

// A stretch, by the ids of its two points. None stands for the exchange, or for the house.
pub data Ends { near: Int?, far: Int? }

// A stretch of some line, by its number there and by its ends.
pub data Place { stretch: Size, ends: Ends }

pub fn Place.on(points: [Point], stretch: Size) -> Place {
  Place { stretch, ends: Ends { near: points.get(stretch - 1)?.id, far: points.get(stretch)?.id } }
}

// Unsaved edits are kept on instructors' devices under these fields' names, and Place's and Ends'.
pub data Placing { mine: Place, saved: Place }

// Returns the stretch that has the break, on the form's points.
pub fn Placing.stretch_on(self, points: [Point], form_stretch: Size, theirs: Place) -> Size {
  // A break that both have between the same two points stays there, whatever its number.
  claim if points.all_distinct(point => point.id) and @mine.ends == theirs.ends {
    every stretch in 0..=points.size {
      if Place.on(points, stretch).ends == theirs.ends { result == stretch }
    }
  }

  wanted = if @goes_by_mine(form_stretch, theirs) { @mine.ends } else { theirs.ends }
  (first, last) = (wanted.first_stretch(points), wanted.last_stretch(points))

  // Points can come between its ends, as when "Use theirs" brings one back.
  if first is some(low) and last is some(high) {
    for stretch in low..=high {
      if Place.on(points, stretch).ends == theirs.ends { return stretch }
    }
  }

  // Otherwise it stays beside its nearer point, or else its farther one, or else keeps its number.
  if wanted.near is not none and first is some(stretch) { return stretch }
  if wanted.far is not none and last is some(stretch) { return stretch }
  form_stretch
}

// Whether the break goes between the ends of `mine`, and not those of `theirs`. In each example,
// the saved draft had it in D, between P3 and P4. placing.tests runs them.
fn Placing.goes_by_mine(self, form_stretch: Size, theirs: Place) -> Bool {
  // I've left its number alone, so it's theirs if they've moved it. I remove P4, and they choose E.
  if @mine.stretch == @saved.stretch { return theirs.ends == @saved.ends }

  // The form has replaced my number. I choose A, they choose E, and I answer "Use theirs".
  if form_stretch != @mine.stretch { return false }

  // The form asks whose number to keep if we've each given it a different new one, so this is
  // "Keep mine". I remove P1, which makes D into C, and they choose E.
  if theirs.stretch != @saved.stretch and theirs.stretch != @mine.stretch { return true }

  // It didn't ask, so it's mine only if I've moved it. If I choose C, I have. If I only remove P1,
  // and they choose their C, I haven't.
  @mine.ends != @saved.ends
}

// The stretch just after the near end, or none if that point has gone.
fn Ends.first_stretch(self, points: [Point]) -> Size? {
  id = @near else return 0
  (try points.find_where(point => point.id == id)) + 1
}

// The stretch just before the far end, or none if that point has gone.
fn Ends.last_stretch(self, points: [Point]) -> Size? {
  id = @far else return points.size
  points.find_where(point => point.id == id)
}
