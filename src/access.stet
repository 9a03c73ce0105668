// Who may see and do what. Queries and mutations ask these functions, and don't test the user
// themselves.
import calls
import error
import server/backend { Staff, User }
import server/members { Member }
import server/private_rows
import ./record
import ./roles { Role }
import ./search { Reading }
import ./state { Attempt, Exercise, State }

pub fn is_instructor(user: User) -> Bool { user.role >= Role.instructor.rank() }

pub fn is_admin(user: User) -> Bool { user.role >= Role.admin.rank() }

// ## Accounts

pub fn check_is_admin(rank: Int) {
  if rank < Role.admin.rank() { fail calls.forbidden("You aren't allowed to do that.") }
}

pub fn check_may_invite(staff: Staff, role: Role) {
  if role is not :trainee { check_is_admin(staff.role) }
}

// Whether People offers this account's buttons. server/members makes the same test of each change.
pub fn may_change_account(staff: Staff, member: Member) -> Bool {
  member.role < staff.role
    or (member.role == staff.role and is_admin(User.of_staff(staff)) and member.id != staff.id)
}

pub fn check_may_join(db: State) {
  if db.joining != :open { fail error.forbidden("You need an invitation to join.") }
}

// ## Exercises

fn may_see(user: User, saved: Exercise) -> Bool { saved.stage != :draft or is_instructor(user) }

pub spec fn is_visible(db: State, user: User, id: Text) -> Bool {
  db.exercises.row(id) is some(saved)
    and (saved.stage != :draft or user.role >= Role.instructor.rank())
}

// Returns the exercises that the user may see, with their ids, newest first.
pub fn exercises(db: State, user: User) -> List<(Text, Exercise)> {
  claim result.all_distinct(((id, _)) => id)
  claim result.strictly_sorted((newer, older) => newer.0 > older.0)
  claim every (id, saved) in result { db.exercises.row(id) == saved }
  claim every id: Text { result.any(it => it.0 == id) == is_visible(db, user, id) }

  db.exercises.all().reversed().to_list().filter(((_, saved)) => may_see(user, saved))
}

// To a trainee, a draft looks just like an exercise that doesn't exist.
pub fn exercise(db: State, user: User, id: Str) -> Exercise {
  claim if succeeds and result.stage == :draft { user.role >= Role.instructor.rank() }

  if db.exercises.get(id) is some(saved) and may_see(user, saved) { return saved }
  fail calls.not_found("That exercise isn't here. It may have been deleted.")
}

// Returns none if the break is still hidden from this user.
pub fn broken_stretch(db: State, user: User, id: Str) -> Size? {
  claim if result is not none {
    user.role >= Role.instructor.rank()
      or db.exercises.row(id)?.stage == :closed
      or own_attempt(db, user, id).named is not none
  }

  is_over = db.exercises.get(id)?.stage == :closed or own_attempt(db, user, id).named is not none
  if not (is_over or is_instructor(user)) { return none }
  stored = try db.breaks.get(id)
  stored.read(private_rows.read_as(id))
}

// Returns the exercise if the user may test and diagnose on it now.
pub fn exercise_to_work_on(db: State, user: User, id: Str) -> Exercise {
  saved = exercise(db, user, id)
  if is_instructor(user) {
    fail calls.forbidden("Instructors can see the break, so only trainees can look for it.")
  }

  if saved.stage != :open {
    fail calls.invalid("Your instructor has closed this exercise.")
  }

  if own_attempt(db, user, id).named is not none {
    fail calls.invalid("You've already named a stretch, and a diagnosis is final.")
  }

  saved
}

// This tells which side of a point the break is on, so whoever calls it has to charge for the test.
pub fn reading_at(db: State, id: Str, point: Size) -> Reading {
  stored = db.breaks.get(id) else panic("every line has a break")
  broken = stored.read(private_rows.read_as(id)) else panic("a break belongs to its exercise")
  search.take_reading(point, broken)
}

// Returns none if that trainee hasn't started, or if the user may not know whether they have.
pub fn attempt(db: State, user: User, id: Str, trainee_id: Str) -> Attempt? {
  claim if result is not none { trainee_id == user.id or user.role >= Role.instructor.rank() }

  if trainee_id != user.id and not is_instructor(user) { return none }
  stored = try db.attempts.get((id, trainee_id))
  stored.read(private_rows.read_as(trainee_id)) else panic("an attempt belongs to its trainee")
}

pub fn own_attempt(db: State, user: User, id: Str) -> Attempt {
  attempt(db, user, id, user.id) else Attempt {}
}

// Returns everyone's attempts at an exercise, with their trainees' ids.
pub fn attempts(db: State, user: User, id: Str) -> List<(Text, Attempt)> {
  claim if succeeds {
    every (trainee_id, work) in result { work == record.work(db, id, trainee_id) }
  }

  claim if succeeds {
    every who: Text {
      result.count(it => it.0 == who) == Int(record.has_started(db, id, who))
    }
  }

  if not is_instructor(user) {
    fail calls.forbidden("Only an instructor can compare trainees.")
  }

  keys = db.attempts.all().under(id).keys()

  // The walk has one key for each trainee who has started.
  prove every key in keys { key.0 == id }
  prove every who: Text { keys.has((id, who)) == record.has_started(db, id, who) }
  prove every who: Text { keys.count(key => key.1 == who) <= 1 }
  keys.map(((_, trainee_id)) => {
    (trainee_id, attempt(db, user, id, trainee_id) else panic("an instructor sees every attempt"))
  })
}
