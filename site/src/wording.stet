// How the screens name the parts of a line.
import ../../share/line { Point }

const letters = "ABCDEFGHIJKLMNOPQRSTUVWXYZ"

// Stretches are lettered from the exchange.
pub fn letter(stretch: Int) -> Text { letters[stretch..stretch + 1] }

pub fn between(points: [Point], stretch: Int) -> Text {
  near = points.get(stretch - 1)?.name else "the exchange"
  far = points.get(stretch)?.name else "the house"
  "between {near} and {far}"
}

pub fn outcome(has_tone: Bool) -> Str {
  if has_tone { "Dial tone" } else { "No tone" }
}

expect letter(0) == "A" and letter(line.max_points) == "U"
