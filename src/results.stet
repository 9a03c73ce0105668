// How instructors compare the trainees' work on an exercise.
import calls
import fields
import server/backend { Staff, User }
import ../share/exercise { Outcome }
import ./access
import ./account
import ./par
import ./record
import ./reviews { Review }
import ./state { State }
import ./steps

// One trainee's work. Only full credit has a `place`, so that a quick guess can't come first.
pub data Score {
  key trainee_id: Text,
  name: Text,
  place: Int? = none,
  outcome: Outcome,
  tests: Int,
  minutes: Int,
  wasted_minutes: Int,
}

pub Score is fields.Fields

// Whether this is true to what its trainee has saved on this exercise.
pub spec fn Score.is_of(self, db: State, id: Text) -> Bool {
  points = record.line(db, id)
  readings = record.work(db, id, @trainee_id).readings
  @outcome == record.outcome(db, id, @trainee_id)
    and @name == (db.names.row(@trainee_id) else "")
    and @tests == readings.size
    and @minutes == record.minutes(points, readings)
    and @wasted_minutes == record.wasted_minutes(points, readings)
}

// `scores` has those who have started, best first. `times_tested` has a count for each point.
pub data Results { scores: List<Score>, times_tested: List<Int>, par_minutes: Int }

// Whether everyone who has started this exercise has one score, which is true and fairly placed.
pub spec fn Results.are_of(self, db: State, id: Text) -> Bool {
  every score in @scores { score.is_of(db, id) }
    and every trainee_id: Text {
      @scores.count(score => score.trainee_id == trainee_id)
        == Int(record.has_started(db, id, trainee_id))
    }
    and are_placed(@scores)
    and are_best_first(@scores)
    and @par_minutes == record.par_minutes(db, id)
}

// Only full credit has a place, which is 1 more than the number of quicker full credits.
spec fn are_placed(scores: [Score]) -> Bool {
  every score in scores {
    quicker = scores.count(other => other.outcome == :full and other.minutes < score.minutes)
    match score.place {
      some(place) => score.outcome == :full and place == quicker + 1
      none => score.outcome != :full
    }
  }
}

// From the best outcome to the worst, and then from the fewest minutes to the most.
spec fn are_best_first(scores: [Score]) -> Bool {
  every i in 1..scores.size {
    (above, below) = (scores[i - 1], scores[i])
    Int(above.outcome) < Int(below.outcome)
      or (above.outcome == below.outcome and above.minutes <= below.minutes)
  }
}

// Nobody is placed ahead of someone who was as quick, or level with someone who was quicker.
pub proof fn places_follow_minutes(scores: [Score], one: Score, other: Score) {
  require are_placed(scores) and scores.has(one) and scores.has(other)
  claim if one.place is some(place) and other.place is some(other_place) {
    (place < other_place) == (one.minutes < other.minutes)
  }
}

pub fn of_exercise(db: State, user: User, id: Str) -> Results {
  claim if succeeds { result.are_of(db, id) }

  saved = access.exercise(db, user, id)
  attempts = access.attempts(db, user, id)
  broken = access.broken_stretch(db, user, id) else panic("an instructor sees every break")
  var scores = List<Score>(), times_tested = List.filled(saved.points.size, 0)
  for done, (trainee_id, attempt) in attempts {
    invariant every score in scores { score.is_of(db, id) }
    invariant every who: Text {
      scores.count(score => score.trainee_id == who) == attempts[..done].count(it => it.0 == who)
    }

    steps.Totals { tests, minutes, wasted_minutes, .. } =
      steps.spent(saved.points, attempt.readings)
    name = account.name_of(db, trainee_id)
    outcome = reviews.outcome(saved, attempt, broken)
    scores.push(Score { trainee_id, name, outcome, tests, minutes, wasted_minutes })
    for reading in attempt.readings { times_tested[reading.point] += 1 }
  }

  par_minutes = par.best_plan(saved.points).minutes(broken)
  Results { scores: ranked(scores), times_tested, par_minutes }
}

fn ranked(scores: [Score]) -> List<Score> {
  claim are_placed(result) and are_best_first(result)

  // Ranking changes nothing else, and loses nobody.
  claim every score in result {
    any given in scores { score == Score { ..given, place: score.place } }
  }

  claim every trainee_id: Text {
    result.count(score => score.trainee_id == trainee_id)
      == scores.count(score => score.trainee_id == trainee_id)
  }

  scores
    .map(score => Score { ..score, place: place_of(score, scores) })
    .sorted_by(score => (Int(score.outcome), score.minutes, score.name[..]))
}

// Those who tie share a place.
fn place_of(score: Score, scores: [Score]) -> Int? {
  if score.outcome != :full { return none }
  1 + scores.count(other => other.outcome == :full and other.minutes < score.minutes)
}

pub data TraineeReview { name: Text, review: Review }

export query review(staff: Staff, db: State, id: Text, trainee_id: Text) -> TraineeReview {
  claim if succeeds { result.review.is_of(db, id, trainee_id) }
  claim if succeeds { result.name == (db.names.row(trainee_id) else "") }

  user = User.of_staff(staff)
  attempt = access.attempt(db, user, id, trainee_id)
    else fail calls.not_found("That trainee hasn't started this exercise.")
  TraineeReview {
    name: account.name_of(db, trainee_id),
    review: reviews.find(db, user, id, attempt) else panic("an instructor sees every break"),
  }
}
