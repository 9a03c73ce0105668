// Proofs that a trainee's calls give away nothing. Each makes the same call on two stores that
// differ only in what's hidden from that trainee, and compares the replies. Nothing runs these.
import server/backend { User }
import server/private_rows { Private }
import ./access
import ./exercises
import ./fieldwork
import ./record
import ./roles { Role }
import ./solutions
import ./state { Attempt, Exercise, State }

// Whether two stores agree on all that this trainee may know. They may differ in anything else,
// such as their drafts, other trainees' work, and the breaks that are still hidden.
spec fn look_alike(one: State, other: State, user: User) -> Bool {
  user.role == Role.trainee.rank() and every id: Text { agree_on(one, other, id, user.id) }
}

spec fn agree_on(one: State, other: State, id: Text, trainee_id: Text) -> Bool {
  is_over = opened(one, id)?.stage == :closed or record.work(one, id, trainee_id).named is not none
  identical(opened(one, id), opened(other, id))
    and identical(one.attempts.row((id, trainee_id)), other.attempts.row((id, trainee_id)))
    and if opened(one, id) is not none and is_over {
      identical(one.breaks.row(id), other.breaks.row(id))
    }
}

spec fn opened(db: State, id: Text) -> Exercise? {
  saved = try db.exercises.row(id)
  if saved.stage == :draft { none } else { saved }
}

// ## What's hidden
// Each of these changes a secret, and shows that the store still looks alike. Without them, a slip
// in `look_alike` could leave the proofs below saying nothing.

// Whatever another trainee does, including starting at all.
pub fn hides_others_work(
  edit db: State,
  user: User,
  id: Text,
  other_id: Text,
  work: Private<Attempt>,
) -> ProofOnly<Bool> {
  proved require user.role == Role.trainee.rank() and other_id != user.id
  claim result

  db.attempts.put((id, other_id), work)
  proof_only(look_alike(old db, db, user))
}

// The break, until the trainee diagnoses or the exercise closes.
pub fn hides_the_break(
  edit db: State,
  user: User,
  id: Text,
  elsewhere: Private<Size>,
) -> ProofOnly<Bool> {
  proved require user.role == Role.trainee.rank()
  proved require record.work(db, id, user.id).named is none
    and db.exercises.row(id)?.stage != :closed
  claim result

  db.breaks.put(id, elsewhere)
  proof_only(look_alike(old db, db, user))
}

// A new draft, or any change to one.
pub fn hides_a_draft(
  edit db: State,
  user: User,
  id: Text,
  draft: Exercise,
  broken: Private<Size>,
) -> ProofOnly<Bool> {
  proved require user.role == Role.trainee.rank()
  proved require draft.stage == :draft and opened(db, id) is none
  claim result

  db.exercises.put(id, draft)
  db.breaks.put(id, broken)
  proof_only(look_alike(old db, db, user))
}

// ## Each call that a trainee may make about exercises

pub fn list_keeps_secrets(one: State, other: State, user: User) -> ProofOnly<Bool> fails nothing {
  proved require look_alike(one, other, user)
  claim result

  // Both walks find the same exercises, in the same order.
  (seen, other_seen) = (access.exercises(one, user), access.exercises(other, user))
  prove every row in seen {
    any it in other_seen { identical(row, it) }
  }

  prove every row in other_seen {
    any it in seen { identical(row, it) }
  }

  proof same_members_sorted(seen, other_seen, (newer, older) => newer.0 > older.0)
  prove every (id, _) in seen {
    record.outcome(one, id, user.id) == record.outcome(other, id, user.id)
  }

  // Each card starts from the same solution, or from none.
  prove every (id, _) in seen {
    access.broken_stretch(one, user, id) == access.broken_stretch(other, user, id)
  }

  prove every (id, saved) in seen {
    identical(solutions.find(one, user, id, saved), solutions.find(other, user, id, saved))
  }

  first = reply(() => exercises.list(user, one))
  second = reply(() => exercises.list(user, other))
  prove if first is :answered(cards) and second is :answered(other_cards) {
    every i, card in cards { identical(card.progress, other_cards[i].progress) }
  }

  proof_only(identical(first, second))
}

pub fn show_keeps_secrets(one: State, other: State, user: User, id: Text) -> ProofOnly<Bool>
    fails nothing {
  proved require look_alike(one, other, user)
  claim result

  first = reply(() => exercises.show(user, one, id))
  second = reply(() => exercises.show(user, other, id))
  proof_only(identical(first, second))
}

// A test's reply tells nothing. If it's accepted, all that it adds to what the trainee may know is
// which side of that point the break is on.
pub fn test_point_keeps_secrets(
  edit one: State,
  edit other: State,
  user: User,
  id: Text,
  point: Size,
) -> ProofOnly<Bool> fails nothing {
  proved require look_alike(one, other, user)
  claim result

  spec is_same_side =
    (point < (record.broken(one, id) else 0)) == (point < (record.broken(other, id) else 0))
  first = reply(() => fieldwork.test_point(user, edit one, id, point))
  second = reply(() => fieldwork.test_point(user, edit other, id, point))
  proof_only(
    identical(first, second)
      and if first is :refused(_) or is_same_side { look_alike(one, other, user) }
  )
}

// Nor does a diagnosis's reply. If it's accepted, it uncovers that exercise's break, and nothing
// else.
pub fn diagnose_keeps_secrets(
  edit one: State,
  edit other: State,
  user: User,
  id: Text,
  stretch: Size,
) -> ProofOnly<Bool> fails nothing {
  proved require look_alike(one, other, user)
  claim result

  spec is_same_break = identical(one.breaks.row(id), other.breaks.row(id))
  first = reply(() => fieldwork.diagnose(user, edit one, id, stretch))
  second = reply(() => fieldwork.diagnose(user, edit other, id, stretch))
  proof_only(
    identical(first, second)
      and if first is :refused(_) or is_same_break { look_alike(one, other, user) }
  )
}

// A refusal could give a secret away too, so those are compared as well.
type Reply<T, E> = answered(T) | refused(E)

fn reply<T, E>(ask: fn() -> T fails E) -> Reply<T, E> {
  :answered(ask() catch refusal { return :refused(refusal) })
}
