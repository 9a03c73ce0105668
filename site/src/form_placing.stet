// The editor's part in placing the break. share/placing.stet explains it and its names, so read
// that first. `theirs` is none in the form for a new exercise, which no colleague can change.
import calls
import editing { Draft }
import notices
import ../../share/line { Point, Points }
import ../../share/placing { Ends, Place, Placing }
import ../../src/authoring { Design }
import ./refusals { OwnReasons }
import ./wording { between, letter }

// ## Noting where the break is put

pub fn put_break(edit design: Draft<Design>, theirs: Place?, stretch: Size) {
  design.broken.set(stretch)
  saved = theirs else return
  design.placing.set(Placing { mine: Place.on(sketch(design), stretch), saved })
}

// Changes the points, and then has the break in `stretch`.
pub fn change_points(
  edit design: Draft<Design>,
  theirs: Place?,
  stretch: Size?,
  change: fn(edit Draft<Points>),
) {
  was_stop_due = is_stop_due(design, theirs)
  change(edit design.points)
  if stretch is some(it) { put_break(edit design, theirs, it) }

  // The user hasn't chosen this place, but the new Placing says that they have, which would let
  // the save through. Switching it off leaves none, so that `is_stop_due` trusts only `theirs`.
  if was_stop_due { design.placing.switch(false) }
}

// ## Finding the break

// The form's points, with whatever hasn't been typed yet filled in, so that they can be drawn.
pub fn sketch(design: Draft<Design>) -> List<Point> {
  design.points.map(point => Point {
    id: point.id.value() else 0,
    name: point.name.value() else "Unnamed",
    kind: point.kind.value() else :pole,
    minutes: point.minutes.value() else 1,
  })
}

// Where a save would put the break. A colleague's save can shorten the line, and leave it nowhere.
pub fn place_of_break(design: Draft<Design>, theirs: Place?) -> Place? {
  points = sketch(design)
  var stretch = try design.broken.value()
  if theirs is some(place) and design.placing.value() is some(placing) {
    stretch = placing.stretch_on(points, stretch, place)
  }

  if stretch <= points.size { Place.on(points, stretch) } else { none }
}

// ## Stopping a save

// A save needs no stop if the break is at `theirs`, or is at `mine` with no colleague's move since.
fn is_stop_due(design: Draft<Design>, theirs: Place?) -> Bool {
  their_ends = theirs?.ends else return false
  ends = place_of_break(design, theirs)?.ends else return true
  if ends == their_ends { return false }
  placing = design.placing.value() else return true
  ends != placing.mine.ends or their_ends != placing.saved.ends
}

// Stet's form stops a save for a colleague's change, but doesn't know when a merge has moved the
// break. This fails for that, unless `StoppedSave` has already shown the break between these ends.
pub fn stop_if_due(design: Draft<Design>, theirs: Place, shown: Ends?) {
  place = place_of_break(design, theirs) else return
  if place.ends != shown and is_stop_due(design, theirs) {
    fail calls.invalid(forms_own_stop).with_code(changed_elsewhere)
  }
}

// These have to match the stop that Stet's form makes, so that the two look the same. That code
// gives a notice the kind that `StoppedSave` draws. `is_stopped` in src/placing.tests checks both.
const changed_elsewhere = "changed_elsewhere"

const forms_own_stop =
  "That wasn't saved, because this has changed since you opened it. Please check it and try again."

// Says that a colleague has changed the draft, and where that leaves the break. The questions about
// clashing edits come here too, since their fields may be a screen away.
pub view StoppedSave(design: Draft<Design>, theirs: Place, on.show: Ends?) {
  live points = sketch(design)
  live place = place_of_break(design, theirs)

  <OwnReasons>
    view show(notice) {
      if notice.kind != :changed_elsewhere { return }
      if notice.field is none {
        <p class="alert danger" on.mount={on.show(@place?.ends)}>
          {notice.text}
          if @place?.stretch is some(stretch) {
            " The break will be in stretch {letter(stretch)}, {between(@points, stretch)}."
          }
        </p>
      } else if not notice.choices.is_empty() {
        <div class="alert danger question">
          <p>{notice.text}</p>
          <div class="row"><notices.Buttons notice={notice}/></div>
        </div>
      }
    }
  </OwnReasons>
}
