// How instructors lay out an exercise, open it and close it. They all share the same exercises.
import calls { Edit, Seen }
import unicode
import server/backend { Staff, Tx, User }
import server/private_rows { Private }
import ../share/exercise { Ranking, Report, Stage, Title }
import ../share/line { Point, Points, look_alike_names }
import ../share/placing { Place, Placing }
import ./access
import ./record
import ./state { Exercise, State }

// All that an instructor decides about an exercise.
pub data Design {
  title: Title,
  report: Report,
  points: Points,
  broken: Size,
  ranking: Ranking = :minutes_spent,

  // In an edit, this has the last word on where the break goes, as share/placing.stet explains.
  // It's never saved, so the form never finds that a colleague has changed it.
  placing: Placing? = none,
}

// An exercise as an instructor saw it. Opening or deleting it is refused if any of this has
// changed.
pub data Authored { key id: Text, design: Design, stage: Stage }

export query one(staff: Staff, db: State, id: Text) -> Authored { load(db, staff, id) }

// Whether `other_id` is another exercise, which trainees have been given with this line and break.
spec fn gives_away(db: State, other_id: Text, id: Text) -> Bool {
  other_id != id
    and db.exercises.row(other_id)?.stage is some(:open) | some(:closed)
    and record.broken(db, other_id) == record.broken(db, id)
    and db.exercises.row(other_id) is some(other)
    and db.exercises.row(id) is some(this)
    and have_same_names(other.points, this.points)
}

// Returns the title of an exercise from which trainees may already know this one's break.
export query known_from(staff: Staff, db: State, id: Text) -> Text? {
  claim if succeeds {
    match result {
      some(title) => any other_id: Text {
        gives_away(db, other_id, id) and db.exercises.row(other_id)?.title == title
      }
      none => every other_id: Text { not gives_away(db, other_id, id) }
    }
  }

  (user, design) = (User.of_staff(staff), load(db, staff, id).design)
  (_, known) = try access.exercises(db, user).first_where(((other_id, other)) => {
    other_id != id
      and other.stage != :draft
      and access.broken_stretch(db, user, other_id) == design.broken
      and have_same_names(other.points, design.points)
  })

  known.title
}

// Saves a draft, and returns its id.
export mutation create(_: Staff, edit db: State, edit tx: Tx, design: Design) -> Text {
  id = tx.new_id()
  if db.exercises.has(id) { panic("a new id is never in use") }
  save_draft(edit db, id, design)
  id
}

export mutation update(staff: Staff, edit db: State, id: Text, change: Edit<Design>) -> Design {
  current = load(db, staff, id)
  if current.stage != :draft {
    fail calls.invalid(
      "This exercise has been opened, so it can't be changed. Make a copy instead."
    )
  }

  var design = change.over(current.design)
  if design.placing.take() is some(placing) {
    theirs = Place.on(current.design.points, current.design.broken)
    design.broken = placing.stretch_on(design.points, design.broken, theirs)
  }

  save_draft(edit db, id, design)
  design
}

export mutation open(staff: Staff, edit db: State, seen: Seen<Authored>) {
  saved = load(db, staff, seen.value.id)
  if saved.stage != :draft { fail calls.invalid("This exercise has already been opened.") }
  seen.check_unchanged(saved)
  _ = db.exercises.update(saved.id, row => { row.stage = :open })
}

export mutation close(staff: Staff, edit db: State, id: Text) {
  if load(db, staff, id).stage == :draft {
    fail calls.invalid("This exercise hasn't been opened yet.")
  }

  _ = db.exercises.update(id, row => { row.stage = :closed })
}

export mutation delete(staff: Staff, edit db: State, seen: Seen<Authored>) {
  id = seen.value.id
  seen.check_unchanged(load(db, staff, id))
  if db.attempts.count_under(id) > 0 {
    fail calls.invalid("A trainee has started on this exercise, so it can only be closed.")
  }

  db.exercises.remove(id)
  db.breaks.remove(id)
}

fn load(db: State, staff: Staff, id: Str) -> Authored {
  find(db, User.of_staff(staff), id) else panic("staff are instructors")
}

// Returns none for a trainee.
pub fn find(db: State, user: User, id: Str) -> Authored? {
  if not access.is_instructor(user) { return none }
  Exercise { title, report, points, stage, ranking } = access.exercise(db, user, id)
  broken = try access.broken_stretch(db, user, id)
  Authored { id, design: Design { title, report, points, broken, ranking }, stage }
}

fn save_draft(edit db: State, id: Str, design: Design) {
  check_design(design)
  Design { title, report, points, broken, ranking, .. } = design
  db.exercises.put(id, Exercise { title, report, points, stage: :draft, ranking })
  db.breaks.put(id, Private(id, broken))
}

pub fn check_design(design: Design) {
  Design { points, broken, .. } = design
  if broken > points.size {
    fail calls.invalid("Hide the break on one of the line's stretches.")
  }

  if Set.of(points.map(point => point.id)).size < points.size {
    fail calls.invalid("The same point is on the line twice.")
  }

  if Set.of(points.map(point => as_read(point.name))).size < points.size {
    fail calls.invalid(look_alike_names)
  }
}

fn have_same_names(points: [Point], others: [Point]) -> Bool {
  points.map(point => as_read(point.name)) == others.map(point => as_read(point.name))
}

// Returns what's compared of a point's name. Invisible characters go first, since one could be in
// the middle of a run of spaces, or between a letter and its accent.
fn as_read(name: Str) -> Text {
  visible = unicode.split_where(name, unicode.is_default_ignorable).join("")
  unicode.name_key(unicode.words(visible).join(" "))
}
