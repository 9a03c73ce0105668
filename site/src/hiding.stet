// Follows the break in an exercise's form. `saved` is where the saved draft has it, and is none if
// the form is for a new exercise, which no colleague can change.
import editing { Draft }
import ../../share/line { Point }
import ../../share/placing { Place, Placing }
import ../../src/authoring { Design }

// Fills in whatever hasn't been typed yet, so that the points can be drawn.
pub fn sketch(design: Draft<Design>) -> List<Point> {
  design.points.map(point => Point {
    id: point.id.value() else 0,
    name: point.name.value() else "Unnamed",
    kind: point.kind.value() else :pole,
    minutes: point.minutes.value() else 1,
  })
}

// The stretch that has the break. A colleague's save can shorten the line, and leave it with none.
pub fn chosen(design: Draft<Design>, saved: Place?) -> Size? {
  points = sketch(design)
  var stretch = try design.broken.value()
  if saved is some(theirs) and design.placing.value() is some(placing) {
    stretch = placing.stretch_on(points, stretch, theirs)
  }

  if stretch <= points.size { stretch } else { none }
}

pub fn choose(edit design: Draft<Design>, saved: Place?, stretch: Size) {
  design.broken.set(stretch)
  theirs = saved else return
  design.placing.set(Placing { mine: Place.on(sketch(design), stretch), saved: theirs })
}

// Whether the break may be saved with no stop. It has to be where the saved draft has it, or else
// where this instructor last had it, with no colleague's move since then.
pub fn is_settled(design: Draft<Design>, saved: Place?) -> Bool {
  theirs = saved else return true
  stretch = chosen(design, saved) else return false
  ends = Place.on(sketch(design), stretch).ends
  if ends == theirs.ends { return true }
  placing = design.placing.value() else return false
  ends == placing.mine.ends and theirs.ends == placing.saved.ends
}
