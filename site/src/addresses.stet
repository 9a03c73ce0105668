// The email addresses that tell namesakes apart. No reply about an exercise holds one, so an
// instructor's screens look them up in the list of accounts, which a trainee is refused.
import ../../src/people { Person }

pub fn emails_by_id(everyone: [Person]) -> Map<Text, Text> {
  Map.of(everyone, person => (person.id, person.email))
}

// Goes under a name.
pub view Address(email: Str) { <small class="address muted">{email}</small> }
