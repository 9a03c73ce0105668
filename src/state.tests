// These tests break each rule in `State.rules` on purpose. The mutations never do, so nothing else
// would notice if a rule were weakened or removed.
import ../share/line { points_costing }

fn mill_lane(stage: Stage) -> Exercise {
  Exercise { title: "Mill Lane", report: "", points: points_costing([5, 10, 20]), stage }
}

// Returns whether the rules let `user_id` make this edit, starting from a State that has one draft.
fn is_allowed(user_id: Str, role: Int = 0, make_edit: fn(edit State)) -> Bool {
  var before = State {}
  before.exercises.insert("draft", mill_lane(:draft))
  var after = copy before, tx = saved_state.fake_tx(user_id, Moment.epoch(), role)
  make_edit(edit after)
  saved_state.run_rules(before, after, edit tx)
  tx.broken_rule is none  // It's an Error, whose text() is the rule's message, or else its name.
}

test "only an instructor can set someone else's name" {
  expect is_allowed("ann", current => current.names.put("ann", "Ann"))
  expect not is_allowed("bo", current => current.names.put("ann", "Ann"))
  expect is_allowed("bo", Role.instructor.rank(), current => current.names.put("ann", "Ann"))
}

test "only an instructor changes an exercise" {
  expect is_allowed(
    "ines",
    Role.instructor.rank(),
    current => current.exercises.put("new", mill_lane(:draft)),
  )
  expect not is_allowed("ann", current => current.exercises.put("new", mill_lane(:draft)))
  expect not is_allowed("ann", current => current.exercises.remove("draft"))
}
