// How instructors compare the trainees' work on an exercise.
import calls
import fields
import server/backend { Staff, User }
import ../share/exercise { Outcome }
import ./access
import ./account
import ./par
import ./record
import ./reviews { Review }
import ./state { State }
import ./steps

// One trainee's work. Only full credit has a `place`, so that a quick guess can't come first.
pub data Score {
  key trainee_id: Text,
  name: Text,
  place: Int? = none,
  outcome: Outcome,
  tests: Int,
  minutes: Int,
  wasted_minutes: Int,
}

pub Score is fields.Fields

// Whether this is true to what its trainee has saved on this exercise.
pub spec fn Score.is_of(self, db: State, id: Text) -> Bool {
  points = record.line(db, id)
  readings = record.work(db, id, @trainee_id).readings
  @outcome == record.outcome(db, id, @trainee_id)
    and @name == (db.names.row(@trainee_id) else "")
    and @tests == readings.size
    and @minutes == record.minutes(points, readings)
    and @wasted_minutes == record.wasted_minutes(points, readings)
}

// `scores` has those who have started, best first. `times_tested` has a count for each point.
pub data Results { scores: List<Score>, times_tested: List<Int>, par_minutes: Int }

pub fn of_exercise(db: State, user: User, id: Str) -> Results {
  claim if succeeds {
    every score in result.scores { score.is_of(db, id) }
  }

  saved = access.exercise(db, user, id)
  attempts = access.attempts(db, user, id)
  broken = access.broken_stretch(db, user, id) else panic("an instructor sees every break")
  var scores = List<Score>(), times_tested = List.filled(saved.points.size, 0)
  for (trainee_id, attempt) in attempts {
    invariant every score in scores { score.is_of(db, id) }

    steps.Totals { tests, minutes, wasted_minutes, .. } =
      steps.spent(saved.points, attempt.readings)
    name = account.name_of(db, trainee_id)
    outcome = reviews.outcome(saved, attempt, broken)
    scores.push(Score { trainee_id, name, outcome, tests, minutes, wasted_minutes })
    for reading in attempt.readings { times_tested[reading.point] += 1 }
  }

  par_minutes = steps.totals(par.route(saved.points, broken)).minutes
  Results { scores: ranked(scores), times_tested, par_minutes }
}

fn ranked(scores: [Score]) -> List<Score> {
  scores
    .map(score => Score { ..score, place: place_of(score, scores) })
    .sorted_by(score => (Int(score.outcome), score.minutes, score.name[..]))
}

// Those who tie share a place.
fn place_of(score: Score, scores: [Score]) -> Int? {
  if score.outcome != :full { return none }
  1 + scores.count(other => other.outcome == :full and other.minutes < score.minutes)
}

pub data TraineeReview { name: Text, review: Review }

export query review(staff: Staff, db: State, id: Text, trainee_id: Text) -> TraineeReview {
  claim if succeeds { result.review.is_of(db, id, trainee_id) }

  user = User.of_staff(staff)
  attempt = access.attempt(db, user, id, trainee_id)
    else fail calls.not_found("That trainee hasn't started this exercise.")
  TraineeReview {
    name: account.name_of(db, trainee_id),
    review: reviews.find(db, user, id, attempt) else panic("an instructor sees every break"),
  }
}
