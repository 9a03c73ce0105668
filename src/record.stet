// What the saved rows say that a trainee did, spent and earned, in the words of the rules. Claims
// hold each screen to this. It's never built, and it's kept apart from the code that it checks, so
// that one slip can't change both.
import server/private_rows
import ../share/exercise { Outcome }
import ../share/line { Point }
import ./par
import ./search { Reading, Suspects, is_possible }
import ./state { Attempt, Exercise, State }

pub spec fn has_started(db: State, id: Text, trainee_id: Text) -> Bool {
  db.attempts.row((id, trainee_id)) is not none
}

// A trainee who hasn't started has an empty attempt.
pub spec fn work(db: State, id: Text, trainee_id: Text) -> Attempt {
  stored = db.attempts.row((id, trainee_id)) else return Attempt {}
  stored.read(private_rows.read_as(trainee_id)) else Attempt {}
}

pub spec fn broken(db: State, id: Text) -> Size? {
  stored = try db.breaks.row(id)
  stored.read(private_rows.read_as(id))
}

// A trainee has their review once they've diagnosed or the exercise has closed. The saved rules
// give every exercise a break.
pub spec fn has_review(db: State, id: Text, trainee_id: Text) -> Bool {
  broken(db, id) is not none
    and (work(db, id, trainee_id).named is not none or db.exercises.row(id)?.stage == :closed)
}

pub spec fn outcome(db: State, id: Text, trainee_id: Text) -> Outcome? {
  saved = try db.exercises.row(id)
  outcome_of(saved, work(db, id, trainee_id), broken(db, id))
}

pub spec fn outcome_of(saved: Exercise, attempt: Attempt, actual: Size?) -> Outcome {
  named = attempt.named else {
    if attempt.readings.is_empty() { return :not_started }
    return if saved.stage == :closed { :unfinished } else { :working }
  }

  if actual != named { return :wrong }
  is_the_only_one_left = every stretch: Int {
    is_possible(stretch, saved.points.size, attempt.readings) == (stretch == named)
  }

  if is_the_only_one_left { :full } else { :lucky }
}

// ## Minutes

pub spec fn line(db: State, id: Text) -> [Point] {
  saved = db.exercises.row(id) else return []
  saved.points
}

// Every test is charged at its own point's cost, whatever it told.
pub spec fn minutes(points: [Point], readings: [Reading]) -> Int {
  readings.sum(reading => cost(points, reading))
}

pub spec fn cost(points: [Point], reading: Reading) -> Int {
  points.get(reading.point)?.minutes else 0
}

pub spec fn wasted_tests(readings: [Reading]) -> Int {
  range_list(0, readings.size).count(i => was_settled(readings, i))
}

pub spec fn wasted_minutes(points: [Point], readings: [Reading]) -> Int {
  range_list(0, readings.size)
    .sum(i => if was_settled(readings, i) { cost(points, readings[i]) } else { 0 })
}

// An earlier test had found a tone at least this far out, or none at least this near.
pub spec fn was_settled(readings: [Reading], i: Int) -> Bool {
  this = readings.get(i) else return false
  any earlier in readings[..i] {
    earlier.has_tone == this.has_tone
      and if this.has_tone { earlier.point >= this.point } else { earlier.point <= this.point }
  }
}

// This leans on the code. So it says whose par a screen shows, but not that par is right.
pub spec fn par_minutes(db: State, id: Text) -> Int {
  saved = db.exercises.row(id) else return 0
  actual = broken(db, id) else return 0
  par.minutes(saved.points, actual)
}

// ## Minutes lost
// An outlook is an average over the possible stretches. Here it's their sum, so that it stays
// whole.

// A point's cost, plus the fewest minutes that are then needed to leave one stretch.
pub spec fn outlook(points: [Point], left: Suspects, point: Int) -> Int {
  Suspects { first, last } = left
  later = if first <= point < last {
    fewest(points, first, point) + fewest(points, point + 1, last)
  } else {
    fewest(points, first, last)
  }

  (points.get(point)?.minutes else 0) * (last - first + 1) + later
}

// The fewest minutes in which any plan leaves just one of these stretches.
pub spec fn fewest(points: [Point], first: Int, last: Int) -> Int {
  fewest_from(points, first, last, first)
}

// The same, among the plans that begin at `point` or further out.
spec fn fewest_from(points: [Point], first: Int, last: Int, point: Int) -> Int {
  decreases (max(last - first, 0), max(last - point, 0))

  if not (first <= point < last) { return 0 }
  here = (points.get(point)?.minutes else 0) * (last - first + 1)
    + fewest_from(points, first, point, first)
    + fewest_from(points, point + 1, last, point + 1)
  if point == last - 1 { here } else { min(here, fewest_from(points, first, last, point + 1)) }
}

// No first test does better than `fewest`, and one does as well.
pub proof fn fewest_is_the_best_outlook(points: [Point], left: Suspects) {
  claim every point in left.first..left.last {
    fewest(points, left.first, left.last) <= outlook(points, left, point)
  }

  claim if left.first < left.last {
    any point in left.first..left.last {
      fewest(points, left.first, left.last) == outlook(points, left, point)
    }
  }

  if left.first < left.last { is_least_from(points, left, left.first) }
}

proof fn is_least_from(points: [Point], left: Suspects, from: Int) {
  require left.first <= from < left.last
  decreases left.last - from
  claim every point in from..left.last {
    fewest_from(points, left.first, left.last, from) <= outlook(points, left, point)
  }

  claim any point in from..left.last {
    fewest_from(points, left.first, left.last, from) == outlook(points, left, point)
  }

  if from + 1 < left.last { is_least_from(points, left, from + 1) }
}

// Of the points with the best outlook, par takes the most even split, and then the nearer one.
pub spec fn is_best_point(points: [Point], left: Suspects, point: Int) -> Bool {
  left.first <= point < left.last and every other in left.first..left.last {
    (own, others) = (outlook(points, left, point), outlook(points, left, other))
    own < others
      or (own == others
        and (unevenness(left, point) < unevenness(left, other)
          or (unevenness(left, point) == unevenness(left, other) and point <= other)))
  }
}

// How many more of these stretches are on one side of a point than on the other.
spec fn unevenness(left: Suspects, point: Int) -> Int {
  ((point + 1 - left.first) - (left.last - point)).abs()
}

// What a test loses, in tenths of a minute, rounded up.
pub spec fn tenths_lost(points: [Point], left: Suspects, point: Int) -> Int {
  if left.first > left.last { return 0 }
  behind = outlook(points, left, point) - fewest(points, left.first, left.last)
  (10 * behind).ceil_div(left.last - left.first + 1)
}

// Each test is judged on the stretches that the ones before it had left. `search.suspects` is
// proved to give just those.
pub spec fn total_tenths_lost(points: [Point], readings: [Reading]) -> Int {
  opaque
  range_list(0, readings.size)
    .sum(i => tenths_lost(points, search.suspects(points.size, readings[..i]), readings[i].point))
}

// ## Standings

// What one exercise adds to a trainee's standing.
pub spec data Share {
  started: Int,
  full_credits: Int,
  wasted_minutes: Int,
  minutes: Int,
  over_par: Int,
  tenths_behind: Int,
}

pub spec fn share(db: State, id: Text, trainee_id: Text) -> Share {
  points = line(db, id)
  readings = work(db, id, trainee_id).readings
  is_full = outcome(db, id, trainee_id) == :full
  tenths_behind = if db.exercises.row(id)?.ranking == :method {
    total_tenths_lost(points, readings)
  } else {
    10 * (minutes(points, readings) - par_minutes(db, id))
  }

  Share {
    started: Int(has_started(db, id, trainee_id)),
    full_credits: Int(is_full),
    wasted_minutes: wasted_minutes(points, readings),
    minutes: if is_full { minutes(points, readings) } else { 0 },
    over_par: if is_full { minutes(points, readings) - par_minutes(db, id) } else { 0 },
    tenths_behind: if is_full { tenths_behind } else { 0 },
  }
}
