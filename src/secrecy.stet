// Proofs that an exercise's screen gives away nothing. Each asks for the screen, changes a secret
// and asks again. Nothing calls these.
import server/backend { User }
import server/private_rows { Private }
import ./access
import ./exercises
import ./roles { Role }
import ./state { Attempt, State }

// Whatever another trainee does, including starting at all, a trainee's screen stays the same.
pub fn hides_others_work(
  edit db: State,
  user: User,
  asked_id: Text,
  id: Text,
  other_id: Text,
  work: Private<Attempt>,
) -> ProofOnly<Bool> fails nothing {
  claim result

  if user.role != Role.trainee.rank() or other_id == user.id { return proof_only(true) }
  before = reply(() => exercises.show(user, db, asked_id))
  db.attempts.put((id, other_id), work)
  after = reply(() => exercises.show(user, db, asked_id))
  proof_only(identical(before, after))
}

// Until a trainee diagnoses or the exercise closes, their saved readings are all that they learn
// about the break.
pub fn hides_the_break(
  edit db: State,
  user: User,
  asked_id: Text,
  id: Text,
  elsewhere: Private<Size>,
) -> ProofOnly<Bool> fails nothing {
  claim result

  has_diagnosed = access.own_attempt(db, user, id).named is not none
  is_closed = db.exercises.get(id)?.stage == :closed
  if user.role != Role.trainee.rank() or has_diagnosed or is_closed { return proof_only(true) }
  before = reply(() => exercises.show(user, db, asked_id))
  db.breaks.put(id, elsewhere)
  after = reply(() => exercises.show(user, db, asked_id))
  proof_only(identical(before, after))
}

// A refusal could give a secret away too, so those are compared as well.
type Reply<T, E> = answered(T) | refused(E)

fn reply<T, E>(ask: fn() -> T fails E) -> Reply<T, E> {
  :answered(ask() catch refusal { return :refused(refusal) })
}
