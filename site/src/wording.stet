// How the screens name the parts of a line.
import ../../share/line { Point }

const alphabet = "ABCDEFGHIJKLMNOPQRSTUVWXYZ"

// Stretches are lettered from the exchange. AA follows Z, since a line in the editor can be too
// long once a colleague's points have joined it.
pub fn letter(stretch: Int) -> Text {
  if stretch < alphabet.size { return alphabet[stretch..stretch + 1] }
  letter(stretch / alphabet.size - 1) + letter(stretch % alphabet.size)
}

// Names a run of stretches, as in "C to F".
pub fn letters(first: Int, last: Int) -> Text {
  match last - first {
    0 => letter(first)
    1 => "{letter(first)} and {letter(last)}"
    else => "{letter(first)} to {letter(last)}"
  }
}

pub fn between(points: [Point], stretch: Int) -> Text {
  near = points.get(stretch - 1)?.name else "the exchange"
  far = points.get(stretch)?.name else "the house"
  "between {near} and {far}"
}

pub fn heard(has_tone: Bool) -> Str {
  if has_tone { "Dial tone" } else { "No tone" }
}

// Says what to do in place of a test that lost minutes.
pub fn better_choice(points: [Point], best: Size?) -> Text {
  point = best else return "No test was needed"
  "{points[point].name} was best"
}

expect letter(0) == "A" and letter(line.max_points) == "U"
