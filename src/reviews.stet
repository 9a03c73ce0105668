// Looking back on a trainee's search.
import server/backend { User }
import ../share/exercise { Outcome, Ranking, Tenths }
import ../share/line { Point }
import ./access
import ./losses { Judgment }
import ./par
import ./record
import ./search { Suspects }
import ./solutions { Solution }
import ./state { Attempt, Exercise, State }
import ./steps { Step, Totals }

pub data Review {
  title: Text,
  ranking: Ranking,
  points: List<Point>,
  broken: Int,
  named: Int?,
  outcome: Outcome,
  steps: List<Step>,
  judgments: List<Judgment>,  // one for each step
  totals: Totals,
  lost: Tenths,
  left: Suspects,
  par_steps: List<Step>,
  par_minutes: Int,
}

// Whether this is true to the exercise, and to what this trainee has saved on it.
pub spec fn Review.is_of(self, db: State, id: Text, trainee_id: Text) -> Bool {
  work = record.work(db, id, trainee_id)
  db.exercises.row(id)?.points == @points
    and db.exercises.row(id)?.ranking == @ranking
    and record.broken(db, id) == @broken
    and @named == work.named
    and @outcome == record.outcome(db, id, trainee_id)
    and @left.are_left_by(@points.size, work.readings)
    and @steps == steps.replay(@points, work.readings)
    and record.broken(db, id) is some(actual)
    and @par_steps == par.best_plan(@points).route(actual)
    and @par_minutes == record.par_minutes(db, id)
    and @totals.are_of(@points, work.readings)
    and losses.are_of(@judgments, @points, work.readings)
    and @lost.units == record.total_tenths_lost(@points, work.readings)
}

// A review gives away the break, so this returns none while that's hidden from the user.
pub fn find(db: State, user: User, id: Str, attempt: Attempt) -> Review? {
  saved = access.exercise(db, user, id)
  Solution { broken, plan, par_minutes } = try solutions.find(db, user, id, saved)
  Review {
    title: saved.title,
    ranking: saved.ranking,
    points: saved.points,
    broken,
    named: attempt.named,
    outcome: outcome(saved, attempt, broken),
    steps: steps.replay(saved.points, attempt.readings),
    judgments: losses.of_search(plan, attempt.readings),
    totals: steps.spent(saved.points, attempt.readings),
    lost: losses.total(plan, attempt.readings),
    left: search.suspects(saved.points.size, attempt.readings),
    par_steps: plan.route(broken),
    par_minutes,
  }
}

// `broken` is only needed once there's a diagnosis.
pub fn outcome(saved: Exercise, attempt: Attempt, broken: Size?) -> Outcome {
  claim result == record.outcome_of(saved, attempt, broken)

  named = attempt.named else {
    if attempt.readings.is_empty() { return :not_started }
    return if saved.stage == :closed { :unfinished } else { :working }
  }

  answer = broken else panic("the break is shown after a diagnosis")
  match search.credit(saved.points.size, attempt.readings, named, answer) {
    :full => :full
    :lucky => :lucky
    :wrong => :wrong
  }
}
