// These tests break each rule on purpose. The mutations never do, so nothing else would notice if a
// rule were weakened or removed.
import ../share/line { points_costing }
import ./search { readings_at }

// Saves a line of three points, with its break in stretch 2.
fn put_line(edit db: State, id: Str, stage: Stage) {
  db.exercises.put(id, Exercise {
    title: "Mill Lane",
    report: "",
    points: points_costing([5, 10, 20]),
    stage,
  })

  put_break(edit db, id, 2)
}

fn put_break(edit db: State, id: Str, broken: Size) { db.breaks.put(id, Private(id, broken)) }

// There's an exercise at each stage, whose id is that stage's name. On the open one, Ann has
// tested point 0, and Bo has tested it and then named stretch 1.
fn sample_state() -> State {
  var db = State {}
  for stage in Stage.all { put_line(edit db, stage.name, stage) }
  put_work(edit db, "open", "ann", [0])
  put_work(edit db, "open", "bo", [0], named: 1)
  db
}

fn put_work(
  edit db: State,
  id: Str,
  trainee: Str,
  tested: [Size],
  named: Size? = none,
  broken: Size = 2,
) {
  db.attempts.put((id, trainee), Private(trainee, Attempt {
    readings: readings_at(tested, broken),
    named,
  }))
}

table role_of(user_id: Str) -> Role {
  "admin" => :admin
  "ines"  => :instructor
  else    => :trainee
}

fn is_allowed(user_id: Str, make_edit: fn(edit State), joining: Joining = :open) -> Bool {
  before = State { ..sample_state(), joining }
  var after = copy before
  var tx = saved_state.fake_tx(user_id, Moment.epoch(), role_of(user_id).rank())
  make_edit(edit after)
  saved_state.run_rules(before, after, edit tx)
  tx.broken_rule is none
}

test "only an instructor can set someone else's name" {
  expect is_allowed(each("ann", "ines"), db => db.names.put("ann", "Ann"))
  expect not is_allowed("bo", db => db.names.put("ann", "Ann"))
}

test "only an admin chooses who may join" {
  who = each("admin", "ines", "ann", "")
  for (was, now) in [(Joining.open, Joining.by_invitation), (Joining.by_invitation, Joining.open)] {
    expect is_allowed(who, db => { db.joining = now }, joining: was) == (who == "admin")
  }
}

test "while joining is by invitation, only an instructor adds someone" {
  who = each("admin", "ines", "cy")
  expect is_allowed(who, db => db.names.put("cy", "Cy"), joining: :by_invitation) == (who != "cy")
}

test "only an instructor changes an exercise" {
  who = each("ines", "ann")
  expect is_allowed(who, db => put_line(edit db, "new", :draft)) == (who == "ines")
  expect is_allowed(who, db => put_line(edit db, "open", :closed)) == (who == "ines")
  expect is_allowed(who, db => put_break(edit db, "draft", 0)) == (who == "ines")
  expect is_allowed(who, db => remove_line(edit db, "draft")) == (who == "ines")
}

fn remove_line(edit db: State, id: Str) {
  db.exercises.remove(id)
  db.breaks.remove(id)
}

test "an opened line, its break and its ranking never change" {
  id = each("draft", "open", "closed")
  expect is_allowed("ines", db => put_break(edit db, id, 0)) == (id == "draft")
  expect is_allowed("ines", db => change_cost(edit db, id)) == (id == "draft")
  expect is_allowed("ines", db => rank_by_method(edit db, id)) == (id == "draft")
}

fn rank_by_method(edit db: State, id: Str) {
  _ = db.exercises.update(id, row => { row.ranking = :method })
}

fn change_cost(edit db: State, id: Str) {
  _ = db.exercises.update(id, row => { row.points[0].minutes = 6 })
}

test "an exercise never goes back a stage" {
  expect not is_allowed("ines", db => put_line(edit db, each("open", "closed"), :draft))
  expect not is_allowed("ines", db => put_line(edit db, "closed", :open))
}

test "every line has one break" {
  expect is_allowed("ines", db => put_break(edit db, "draft", 3))
  expect not is_allowed("ines", db => put_break(edit db, "draft", 4))
  expect not is_allowed("ines", db => db.breaks.remove("draft"))
  expect not is_allowed("ines", db => db.exercises.remove("draft"))
}

test "a line can't be shortened past its break" {
  costs = List.filled(each(1, 2), 5)
  expect is_allowed("ines", db => set_points(edit db, "draft", costs)) == (costs.size == 2)
}

fn set_points(edit db: State, id: Str, costs: [Int]) {
  _ = db.exercises.update(id, row => { row.points = points_costing(costs) })
}

test "only its trainee adds to an attempt, while the exercise is open" {
  expect is_allowed(
    "ann",
    db => put_work(edit db, "open", "ann", [0, 2], named: each(none, some(1))),
  )
  expect not is_allowed(each("bo", "ines"), db => put_work(edit db, "open", "ann", [0, 2]))
  expect not is_allowed("ines", db => put_work(edit db, "open", "ines", [0]))
  expect not is_allowed("ann", db => put_work(edit db, each("draft", "closed"), "ann", [0]))
}

test "an attempt is both filed under its trainee and owned by them" {
  (trainee, owner) = (each("cy", "di"), each("cy", "di"))
  row = Private(owner, Attempt { named: 0 })
  expect is_allowed("cy", db => db.attempts.put(("open", trainee), row))
    == (trainee == "cy" and owner == "cy")
}

test "no test or diagnosis is taken back" {
  expect not is_allowed("ann", db => db.attempts.remove(("open", "ann")))
  expect not is_allowed("ann", db => put_work(edit db, "open", "ann", []))
  expect not is_allowed("ann", db => put_work(edit db, "open", "ann", [1, 0]))
  expect not is_allowed(
    "bo",
    db => put_work(edit db, "open", "bo", [0], named: each(none, some(2))),
  )
  expect not is_allowed("bo", db => put_work(edit db, "open", "bo", [0, 1], named: 1))
  expect not is_allowed("ines", db => remove_line(edit db, "open"))
}

test "there's a tone before the break, and none after it" {
  expect not is_allowed(
    "ann",
    db => put_work(edit db, "open", "ann", [0, 1, 2], broken: each(1, 3)),
  )
  expect not is_allowed("ann", db => put_work(edit db, "open", "ann", [0, 3]))
}

test "nobody is charged twice for a point" {
  expect not is_allowed("ann", db => put_work(edit db, "open", "ann", [0, 1, 0]))
}

test "a named stretch is on the line" {
  stretch: Size = each(0, 3, 4, 1000)
  is_on_line = stretch <= 3
  expect is_allowed("ann", db => put_work(edit db, "open", "ann", [0], named: stretch))
    == is_on_line
  expect is_allowed("cy", db => put_work(edit db, "open", "cy", [], named: stretch)) == is_on_line
}
