// How instructors compare the trainees' work on an exercise.
import calls
import fields
import unicode
import extra/text_order
import server/backend { Staff, User }
import ../share/exercise { Outcome, Ranking, Tenths }
import ./access
import ./account
import ./losses
import ./par
import ./record
import ./reviews { Review }
import ./state { State }
import ./steps

// One trainee's work. Only full credit has a `place`, so that a quick guess can't come first.
pub data Score {
  key trainee_id: Text,
  name: Text,
  place: Int? = none,
  outcome: Outcome,
  tests: Int,
  minutes: Int,
  wasted_minutes: Int,
  lost: Tenths,
}

pub Score is fields.Fields

// Whether this is true to what its trainee has saved on this exercise.
pub spec fn Score.is_of(self, db: State, id: Text) -> Bool {
  points = record.line(db, id)
  readings = record.work(db, id, @trainee_id).readings
  @outcome == record.outcome(db, id, @trainee_id)
    and @name == (db.names.row(@trainee_id) else "")
    and @tests == readings.size
    and @minutes == record.minutes(points, readings)
    and @wasted_minutes == record.wasted_minutes(points, readings)
    and @lost.units == record.total_tenths_lost(points, readings)
    and @lost >= 0
}

// `scores` has those who have started, best first. `times_tested` has a count for each point.
pub data Results {
  ranking: Ranking,
  scores: List<Score>,
  times_tested: List<Int>,
  par_minutes: Int,
}

// Whether everyone who has started this exercise has one score, which is true and fairly placed.
pub spec fn Results.are_of(self, db: State, id: Text) -> Bool {
  every score in @scores { score.is_of(db, id) }
    and every trainee_id: Text {
      @scores.count(score => score.trainee_id == trainee_id)
        == Int(record.has_started(db, id, trainee_id))
    }
    and db.exercises.row(id)?.ranking == @ranking
    and are_placed(@scores, @ranking)
    and are_best_first(@scores, @ranking)
    and @par_minutes == record.par_minutes(db, id)
}

spec fn Score.beats(self, other: Score, ranking: Ranking) -> Bool {
  if ranking == :method { @lost < other.lost } else { @minutes < other.minutes }
}

// Only full credit has a place, which is 1 more than the number of full credits that beat it.
spec fn are_placed(scores: [Score], ranking: Ranking) -> Bool {
  every score in scores {
    ahead = scores.count(other => other.outcome == :full and other.beats(score, ranking))
    match score.place {
      some(place) => score.outcome == :full and place == ahead + 1
      none => score.outcome != :full
    }
  }
}

// From the best outcome to the worst, and then from the fewest minutes, spent or lost, to the most.
spec fn are_best_first(scores: [Score], ranking: Ranking) -> Bool {
  every i in 1..scores.size {
    (above, below) = (scores[i - 1], scores[i])
    Int(above.outcome) < Int(below.outcome)
      or (above.outcome == below.outcome and not below.beats(above, ranking))
  }
}

// Nobody is placed ahead of someone who was as quick, or level with someone who was quicker.
pub proof fn places_follow_minutes(scores: [Score], one: Score, other: Score) {
  require are_placed(scores, :minutes_spent) and scores.has(one) and scores.has(other)
  claim if one.place is some(place) and other.place is some(other_place) {
    (place < other_place) == (one.minutes < other.minutes)
  }
}

// Under Method the same goes for their losses, whatever they spent.
pub proof fn places_follow_losses(scores: [Score], one: Score, other: Score) {
  require are_placed(scores, :method) and scores.has(one) and scores.has(other)
  claim if one.place is some(place) and other.place is some(other_place) {
    (place < other_place) == (one.lost < other.lost)
  }
}

pub fn of_exercise(db: State, user: User, id: Str) -> Results {
  claim if succeeds { result.are_of(db, id) }

  // Under Method, full credit from best choices alone takes first place, wherever the break is and
  // however quick the others were.
  claim if succeeds and result.ranking == :method {
    every score in result.scores {
      if score.outcome == :full and score.lost == 0 { score.place == 1 }
    }
  }

  saved = access.exercise(db, user, id)
  attempts = access.attempts(db, user, id)
  broken = access.broken_stretch(db, user, id) else panic("an instructor sees every break")
  plan = par.best_plan(saved.points)
  var scores = List<Score>(), times_tested = List.filled(saved.points.size, 0)
  for done, (trainee_id, attempt) in attempts {
    invariant every score in scores { score.is_of(db, id) }
    invariant every who: Text {
      scores.count(score => score.trainee_id == who) == attempts[..done].count(it => it.0 == who)
    }

    steps.Totals { tests, minutes, wasted_minutes, .. } =
      steps.spent(saved.points, attempt.readings)
    name = account.name_of(db, trainee_id)
    outcome = reviews.outcome(saved, attempt, broken)
    lost = losses.total(plan, attempt.readings)
    scores.push(Score { trainee_id, name, outcome, tests, minutes, wasted_minutes, lost })
    for reading in attempt.readings { times_tested[reading.point] += 1 }
  }

  ranking = saved.ranking
  Results {
    ranking,
    scores: ranked(scores, ranking),
    times_tested,
    par_minutes: plan.minutes(broken),
  }
}

fn ranked(scores: [Score], ranking: Ranking) -> List<Score> {
  claim are_placed(result, ranking) and are_best_first(result, ranking)

  // Ranking changes nothing else, and loses nobody.
  claim every score in result {
    any given in scores { score == Score { ..given, place: score.place } }
  }

  claim every trainee_id: Text {
    result.count(score => score.trainee_id == trainee_id)
      == scores.count(score => score.trainee_id == trainee_id)
  }

  scores
    .map(score => Score { ..score, place: place_of(score, scores, ranking) })
    .sorted_by(
      score => (
        Int(score.outcome),
        score.rank_key(ranking),
        tie_order(score.name, score.trainee_id),
      )
    )
}

// Orders those who tie by name, whatever its case and accents, and then by when they joined.
pub fn tie_order(name: Str, trainee_id: Str) -> (Text, Text) {
  (text_order.sort_key(unicode.trim(name)), Text(trainee_id))
}

// Those who tie share a place.
fn place_of(score: Score, scores: [Score], ranking: Ranking) -> Int? {
  if score.outcome != :full { return none }
  1 + scores.count(
    other => other.outcome == :full and other.rank_key(ranking) < score.rank_key(ranking)
  )
}

// What the exercise's ranking compares, in minutes spent or tenths lost. Less is better.
fn Score.rank_key(self, ranking: Ranking) -> Int {
  match ranking {
    :minutes_spent => @minutes
    :method => @lost.units
  }
}

pub data TraineeReview { name: Text, review: Review }

export query review(staff: Staff, db: State, id: Text, trainee_id: Text) -> TraineeReview {
  claim if succeeds { result.review.is_of(db, id, trainee_id) }
  claim if succeeds { result.name == (db.names.row(trainee_id) else "") }

  user = User.of_staff(staff)
  attempt = access.attempt(db, user, id, trainee_id)
    else fail calls.not_found("That trainee hasn't started this exercise.")
  TraineeReview {
    name: account.name_of(db, trainee_id),
    review: reviews.find(db, user, id, attempt) else panic("an instructor sees every break"),
  }
}
