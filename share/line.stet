// A phone line is a chain of test points between the exchange and a house. Points and stretches
// are both counted from 0, so a line of three points has four stretches:
//
//     exchange ──0── point 0 ──1── point 1 ──2── point 2 ──3── house

pub const max_points = 20

pub table Kind | label: Str {
  cabinet      | "Cabinet"
  manhole      | "Manhole"
  pedestal     | "Pedestal"
  pole         | "Pole"
}

pub type PointName = Text
  where not it.is_blank() and it.char_count() <= 30, "Name the point, in up to 30 characters."

pub type Minutes = Int where 1 <= it <= 480, "Enter 1 to 480 minutes."

// `id` only tells the points apart while an instructor rearranges them.
pub data Point { key id: Int, name: PointName, kind: Kind, minutes: Minutes }

pub type Points = List<Point> where 1 <= it.size <= max_points, "A line has 1 to 20 test points."

// The server refuses a line with this, and the page knows that refusal by it.
pub const look_alike_names =
  "Give each point a different name, so that trainees can tell them apart."
