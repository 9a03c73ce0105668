// The rules that state.stet holds every change to. Each looks only at the rows that have changed.
import server/private_rows { Private }
import ./state { Attempt, Exercise, State }

// ## Exercises

pub fn exercises_are_untouched(before: State, after: State) -> Bool {
  after.exercises.all_changes(before.exercises, (_, _, _) => false)
    and after.breaks.all_changes(before.breaks, (_, _, _) => false)
}

pub fn opened_lines_are_fixed(before: State, after: State) -> Bool {
  after.exercises.all_changes(before.exercises, (id, _, _) => is_fixed(before, after, id))
    and after.breaks.all_changes(before.breaks, (id, _, _) => is_fixed(before, after, id))
}

fn is_fixed(before: State, after: State, id: Str) -> Bool {
  was = before.exercises.get(id) else return true
  now = after.exercises.get(id) else return true
  was.stage == :draft
    or (now == Exercise { ..was, stage: now.stage }
      and after.breaks.get(id) == before.breaks.get(id))
}

pub fn stages_go_forward(before: State, after: State) -> Bool {
  after.exercises.all_changes(before.exercises, (_, was, now) => match (was?.stage, now?.stage) {
    (some(:open), some(:draft)) | (some(:closed), some(:draft)) | (some(:closed), some(:open)) =>
      false
    else => true
  })
}

pub fn lines_have_a_break(before: State, after: State) -> Bool {
  after.exercises.all_changes(before.exercises, (id, was, now) => {
    was?.points.size == now?.points.size or has_a_break(after, id)
  }) and after.breaks.all_changes(before.breaks, (id, _, _) => has_a_break(after, id))
}

fn has_a_break(db: State, id: Str) -> Bool {
  exercise = db.exercises.get(id) else return not db.breaks.has(id)
  break_in(db, id) is some(broken) and broken <= exercise.points.size
}

fn break_in(db: State, id: Str) -> Size? {
  stored = try db.breaks.get(id)
  stored.read(private_rows.read_as(id))
}

// ## Attempts

pub fn only_own_work(before: State, after: State, user_id: Str, is_instructor: Bool) -> Bool {
  after.attempts.all_changes(before.attempts, ((id, trainee_id), _, now) => {
    is_own = trainee_id == user_id and now?.owner == user_id
    is_own and not is_instructor and before.exercises.get(id)?.stage == :open
  })
}

pub fn work_is_kept(before: State, after: State) -> Bool {
  after.attempts.all_changes(
    before.attempts,
    (_, was, now) => follows_from(work_in(now), work_in(was)),
  )
    and after.exercises.all_changes(before.exercises, (id, _, now) => {
      now is not none or after.attempts.count_under(id) == 0
    })
}

fn follows_from(now: Attempt, was: Attempt) -> Bool {
  if was.named is not none { return now == was }
  now.readings.size >= was.readings.size and now.readings[..was.readings.size] == was.readings
}

pub fn readings_are_true(before: State, after: State) -> Bool {
  after.attempts.all_changes(before.attempts, ((id, _), was, now) => {
    exercise = after.exercises.get(id) else return false
    broken = break_in(after, id)
    work_in(now).readings.all(reading => {
      work_in(was).readings.has(reading)
        or (broken is some(stretch)
          and reading.point < exercise.points.size
          and reading.has_tone == (reading.point < stretch))
    })
  })
}

pub fn points_are_tested_once(before: State, after: State) -> Bool {
  after.attempts.all_changes(before.attempts, (_, was, now) => {
    has_repeat(work_in(was)) or not has_repeat(work_in(now))
  })
}

fn has_repeat(attempt: Attempt) -> Bool {
  attempt.readings.any(reading => attempt.readings.count(other => other.point == reading.point) > 1)
}

pub fn diagnoses_are_on_the_line(before: State, after: State) -> Bool {
  after.attempts.all_changes(before.attempts, ((id, _), _, now) => {
    stretch = work_in(now).named else return true
    after.exercises.get(id) is some(exercise) and stretch <= exercise.points.size
  })
}

// A missing row counts as no work.
fn work_in(row: Private<Attempt>?) -> Attempt {
  stored = row else return Attempt {}
  stored.read(private_rows.read_as(stored.owner)) else Attempt {}
}
