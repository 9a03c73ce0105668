// How the screens name the parts of a line.
import ../../share/line { Point }

const alphabet = "ABCDEFGHIJKLMNOPQRSTUVWXYZ"

// Stretches are lettered from the exchange.
pub fn letter(stretch: Int) -> Text { alphabet[stretch..stretch + 1] }

// Names a run of stretches, as in "C to F".
pub fn letters(first: Int, last: Int) -> Text {
  match last - first {
    0 => letter(first)
    1 => "{letter(first)} and {letter(last)}"
    else => "{letter(first)} to {letter(last)}"
  }
}

pub fn between(points: [Point], stretch: Int) -> Text {
  near = points.get(stretch - 1)?.name else "the exchange"
  far = points.get(stretch)?.name else "the house"
  "between {near} and {far}"
}

pub fn heard(has_tone: Bool) -> Str {
  if has_tone { "Dial tone" } else { "No tone" }
}

expect letter(0) == "A" and letter(line.max_points) == "U"
