// The rules that state.stet holds every change to. Each looks only at the rows that have changed.
import server/private_rows
import ./state { Exercise, State }

// ## Exercises

pub fn exercises_are_untouched(before: State, after: State) -> Bool {
  after.exercises.all_changes(before.exercises, (_, _, _) => false)
    and after.breaks.all_changes(before.breaks, (_, _, _) => false)
}

pub fn opened_lines_are_fixed(before: State, after: State) -> Bool {
  after.exercises.all_changes(before.exercises, (id, _, _) => is_fixed(before, after, id))
    and after.breaks.all_changes(before.breaks, (id, _, _) => is_fixed(before, after, id))
}

fn is_fixed(before: State, after: State, id: Str) -> Bool {
  was = before.exercises.get(id) else return true
  now = after.exercises.get(id) else return true
  was.stage == :draft
    or (now == Exercise { ..was, stage: now.stage }
      and after.breaks.get(id) == before.breaks.get(id))
}

pub fn stages_go_forward(before: State, after: State) -> Bool {
  after.exercises.all_changes(before.exercises, (_, was, now) => match (was?.stage, now?.stage) {
    (some(:open), some(:draft)) | (some(:closed), some(:draft)) | (some(:closed), some(:open)) =>
      false
    else => true
  })
}

pub fn lines_have_a_break(before: State, after: State) -> Bool {
  after.exercises.all_changes(before.exercises, (id, was, now) => {
    was?.points.size == now?.points.size or has_a_break(after, id)
  }) and after.breaks.all_changes(before.breaks, (id, _, _) => has_a_break(after, id))
}

fn has_a_break(db: State, id: Str) -> Bool {
  exercise = db.exercises.get(id) else return not db.breaks.has(id)
  break_in(db, id) is some(broken) and broken <= exercise.points.size
}

fn break_in(db: State, id: Str) -> Size? {
  stored = try db.breaks.get(id)
  stored.read(private_rows.read_as(id))
}
