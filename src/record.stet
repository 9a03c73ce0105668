// What the saved rows say that a trainee did, spent and earned, in the words of the rules. Claims
// hold each screen to this. It's never built, and it's kept apart from the code that it checks, so
// that one slip can't change both.
import server/private_rows
import ../share/exercise { Outcome }
import ../share/line { Point }
import ./par
import ./search { Reading, is_possible }
import ./state { Attempt, Exercise, State }

pub spec fn has_started(db: State, id: Text, trainee_id: Text) -> Bool {
  db.attempts.row((id, trainee_id)) is not none
}

// A trainee who hasn't started has an empty attempt.
pub spec fn work(db: State, id: Text, trainee_id: Text) -> Attempt {
  stored = db.attempts.row((id, trainee_id)) else return Attempt {}
  stored.read(private_rows.read_as(trainee_id)) else Attempt {}
}

pub spec fn broken(db: State, id: Text) -> Size? {
  stored = try db.breaks.row(id)
  stored.read(private_rows.read_as(id))
}

pub spec fn outcome(db: State, id: Text, trainee_id: Text) -> Outcome? {
  saved = try db.exercises.row(id)
  outcome_of(saved, work(db, id, trainee_id), broken(db, id))
}

pub spec fn outcome_of(saved: Exercise, attempt: Attempt, actual: Size?) -> Outcome {
  named = attempt.named else {
    if attempt.readings.is_empty() { return :not_started }
    return if saved.stage == :closed { :unfinished } else { :working }
  }

  if actual != named { return :wrong }
  is_the_only_one_left = every stretch: Int {
    is_possible(stretch, saved.points.size, attempt.readings) == (stretch == named)
  }

  if is_the_only_one_left { :full } else { :lucky }
}

// ## Minutes

pub spec fn line(db: State, id: Text) -> [Point] {
  saved = db.exercises.row(id) else return []
  saved.points
}

// Every test is charged at its own point's cost, whatever it told.
pub spec fn minutes(points: [Point], readings: [Reading]) -> Int {
  readings.sum(reading => cost(points, reading))
}

pub spec fn cost(points: [Point], reading: Reading) -> Int {
  points.get(reading.point)?.minutes else 0
}

pub spec fn wasted_tests(readings: [Reading]) -> Int {
  range_list(0, readings.size).count(i => was_settled(readings, i))
}

pub spec fn wasted_minutes(points: [Point], readings: [Reading]) -> Int {
  range_list(0, readings.size)
    .sum(i => if was_settled(readings, i) { cost(points, readings[i]) } else { 0 })
}

// An earlier test had found a tone at least this far out, or none at least this near.
pub spec fn was_settled(readings: [Reading], i: Int) -> Bool {
  this = readings.get(i) else return false
  any earlier in readings[..i] {
    earlier.has_tone == this.has_tone
      and if this.has_tone { earlier.point >= this.point } else { earlier.point <= this.point }
  }
}

// This alone leans on the code. So it says whose par a screen shows, but not that par is right.
pub spec fn par_minutes(db: State, id: Text) -> Int {
  saved = db.exercises.row(id) else return 0
  actual = broken(db, id) else return 0
  par.best_plan(saved.points).minutes(actual)
}

// What one exercise adds to a trainee's standing.
pub spec data Share {
  started: Int,
  full_credits: Int,
  wasted_minutes: Int,
  minutes: Int,
  over_par: Int,
}

pub spec fn share(db: State, id: Text, trainee_id: Text) -> Share {
  points = line(db, id)
  readings = work(db, id, trainee_id).readings
  is_full = outcome(db, id, trainee_id) == :full
  Share {
    started: Int(has_started(db, id, trainee_id)),
    full_credits: Int(is_full),
    wasted_minutes: wasted_minutes(points, readings),
    minutes: if is_full { minutes(points, readings) } else { 0 },
    over_par: if is_full { minutes(points, readings) - par_minutes(db, id) } else { 0 },
  }
}
