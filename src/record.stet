// What the saved rows say that a trainee did, spent and earned, in the words of the rules. Claims
// hold each screen to this. It's never built, and it's kept apart from the code that it checks, so
// that one slip can't change both.
import server/private_rows
import ../share/exercise { Outcome }
import ./search { Reading, is_possible }
import ./state { Attempt, Exercise, State }

// A trainee who hasn't started has an empty attempt.
pub spec fn work(db: State, id: Text, trainee_id: Text) -> Attempt {
  stored = db.attempts.row((id, trainee_id)) else return Attempt {}
  stored.read(private_rows.read_as(trainee_id)) else Attempt {}
}

pub spec fn broken(db: State, id: Text) -> Size? {
  stored = try db.breaks.row(id)
  stored.read(private_rows.read_as(id))
}

pub spec fn outcome(db: State, id: Text, trainee_id: Text) -> Outcome? {
  saved = try db.exercises.row(id)
  outcome_of(saved, work(db, id, trainee_id), broken(db, id))
}

pub spec fn outcome_of(saved: Exercise, attempt: Attempt, actual: Size?) -> Outcome {
  named = attempt.named else {
    if attempt.readings.is_empty() { return :not_started }
    return if saved.stage == :closed { :unfinished } else { :working }
  }

  if actual != named { return :wrong }
  is_the_only_one_left = every stretch: Int {
    is_possible(stretch, saved.points.size, attempt.readings) == (stretch == named)
  }

  if is_the_only_one_left { :full } else { :lucky }
}
