// The list of exercises, and what each person is shown when they open one.
import server/backend { User }
import ../share/exercise { Outcome, Ranking, Stage, Tenths }
import ../share/line { Point }
import ./access
import ./authoring { Authored }
import ./debrief { CostlyChoice }
import ./losses
import ./record
import ./results { Results }
import ./reviews { Review }
import ./roles { Role }
import ./search { Reading }
import ./solutions { Solution }
import ./state { Attempt, Exercise, State }
import ./steps

// How a search measures up, by its exercise's ranking. `over_par` is negative if it beat par.
pub type Measure = over_par(minutes: Int) | lost(minutes: Tenths)

// A trainee is told how they've done, and an instructor how the class has.
pub type Progress =
  | own(outcome: Outcome, minutes: Int, measure: Measure?)
  | class(started: Int, diagnosed: Int)

// Whether a trainee's card is true to what they've saved on this exercise.
spec fn Progress.is_of(self, db: State, id: Text, user: User) -> Bool {
  opaque
  :own(outcome, minutes, measure) = self else return user.role >= Role.instructor.rank()
  outcome == record.outcome(db, id, user.id)
    and minutes == record.minutes(record.line(db, id), record.work(db, id, user.id).readings)
    and is_measure_of(measure, db, id, user.id)
}

// Under Minutes spent, just full credit is measured against par. Under Method, every search that
// has a review shows its loss.
spec fn is_measure_of(measure: Measure?, db: State, id: Text, trainee_id: Text) -> Bool {
  (points, readings) = (record.line(db, id), record.work(db, id, trainee_id).readings)
  (ranking, outcome) = (db.exercises.row(id)?.ranking, record.outcome(db, id, trainee_id))
  is_against_par = ranking == :minutes_spent and outcome == :full
  has_loss =
    ranking == :method and outcome != :not_started and record.has_review(db, id, trainee_id)
  match measure {
    some(:over_par(over)) =>
      is_against_par and over == record.minutes(points, readings) - record.par_minutes(db, id)
    some(:lost(lost)) => has_loss and lost.units == record.total_tenths_lost(points, readings)
    none => not is_against_par and not has_loss
  }
}

// Par depends on where the break is, so a trainee's card has none until their review.
pub data Listed {
  key id: Text,
  title: Text,
  points: List<Point>,
  stage: Stage,
  par_minutes: Int?,
  progress: Progress,
}

// Whether a card has its exercise's par, just when this user may know the break.
spec fn Listed.has_par_of(self, db: State, user: User) -> Bool {
  opaque
  may_know = record.has_review(db, @id, user.id)
    or (user.role >= Role.instructor.rank() and record.broken(db, @id) is not none)
  match @par_minutes {
    some(minutes) => may_know and minutes == record.par_minutes(db, @id)
    none => not may_know
  }
}

export query list(user: User, db: State) -> List<Listed> {
  claim succeeds and every id: Text {
    result.any(it => it.id == id) == access.is_visible(db, user, id)
  }

  claim if succeeds {
    every listed in result {
      listed.progress.is_of(db, listed.id, user) and listed.has_par_of(db, user)
    }
  }

  claim if succeeds {
    visible = access.exercises(db, user)
    result.size == visible.size and every i, (id, saved) in visible {
      identical(result[i], Listed {
        id,
        title: saved.title,
        points: saved.points,
        stage: saved.stage,
        par_minutes: result[i].par_minutes,
        progress: result[i].progress,
      })
    }
  }

  access.exercises(db, user).map(((id, saved)) => card(db, user, id, saved))
}

fn card(db: State, user: User, id: Str, saved: Exercise) -> Listed {
  proved require db.exercises.row(id) == saved and access.is_visible(db, user, id)
  claim succeeds and result.id == id
  claim if succeeds { result.progress.is_of(db, id, user) }
  claim if succeeds { result.has_par_of(db, user) }

  solution = solutions.find(db, user, id, saved)
  progress = if access.is_instructor(user) {
    class_progress(access.attempts(db, user, id))
  } else {
    own_progress(saved, access.own_attempt(db, user, id), solution)
  }

  Listed {
    id,
    title: saved.title,
    points: saved.points,
    stage: saved.stage,
    par_minutes: solution?.par_minutes,
    progress,
  }
}

fn class_progress(attempts: [(Text, Attempt)]) -> Progress {
  :class(attempts.size, attempts.count(((_, attempt)) => attempt.named is not none))
}

// A trainee has no `solution` until their review, and so no measure.
fn own_progress(saved: Exercise, attempt: Attempt, solution: Solution?) -> Progress {
  outcome = reviews.outcome(saved, attempt, solution?.broken)
  minutes = steps.spent(saved.points, attempt.readings).minutes
  known = solution else return :own(outcome, minutes, none)
  measure: Measure? = match saved.ranking {
    :minutes_spent if outcome == :full => :over_par(minutes - known.par_minutes)
    :method if outcome != :not_started => :lost(losses.total(known.plan, attempt.readings))
    else => none
  }

  :own(outcome, minutes, measure)
}

// All that a trainee knows while they're looking for the break.
pub data Job {
  id: Text,
  title: Text,
  report: Text,
  ranking: Ranking,
  points: List<Point>,
  readings: List<Reading>,
}

// Whether this has the line, costs and ranking that the trainee is judged by, and their own tests.
spec fn Job.is_of(self, db: State, id: Text, trainee_id: Text) -> Bool {
  @id == id
    and db.exercises.row(id)?.points == @points
    and db.exercises.row(id)?.ranking == @ranking
    and @readings == record.work(db, id, trainee_id).readings
}

// An exercise has one address for everyone, so that an instructor can pass it on.
pub type Showing =
  | teaching(Authored, Results, List<CostlyChoice>)
  | working(Job)
  | reviewing(Review)

export query show(user: User, db: State, id: Text) -> Showing {
  claim succeeds == access.is_visible(db, user, id)
  claim if succeeds {
    match result {
      :teaching(_, found, _) => found.are_of(db, id)
      :working(job) => job.is_of(db, id, user.id)
      :reviewing(review) => review.is_of(db, id, user.id)
    }
  }

  // A trainee gets their review once they've diagnosed or the exercise has closed, and no sooner.
  // The saved rules give every exercise a break.
  claim if succeeds and user.role == Role.trainee.rank() and record.broken(db, id) is not none {
    (result is :reviewing(_))
      == (record.work(db, id, user.id).named is not none or db.exercises.row(id)?.stage == :closed)
  }

  // The comparison and the costliest choices are only for instructors.
  claim if succeeds and result is :teaching(_, _, _) { user.role >= Role.instructor.rank() }

  if authoring.find(db, user, id) is some(authored) {
    return :teaching(
      authored,
      results.of_exercise(db, user, id),
      debrief.costliest_choices(db, user, id),
    )
  }

  attempt = access.own_attempt(db, user, id)
  if reviews.find(db, user, id, attempt) is some(review) { return :reviewing(review) }
  Exercise { title, report, ranking, points, .. } = access.exercise(db, user, id)
  :working(Job { id, title, report, ranking, points, readings: attempt.readings })
}
