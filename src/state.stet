// What the server saves, and the rules that it follows. Rows are held in memory, and each change is
// synced to a log on disk before the reply is sent.
import server/members
import server/private_rows { Private }
import server/saved_state
import server/store
import ../share/exercise { Ranking, Report, Stage, Title }
import ../share/joining { Joining }
import ../share/line { Points }
import ./roles { Role }
import ./rules
import ./search { Reading }

// A form shows the message that follows each `where`.
pub type UserName = Text
  where not it.is_blank() and it.char_count() <= 100, "Enter a name of up to 100 characters."

pub data Exercise {
  title: Title,
  report: Report,
  points: Points,
  stage: Stage = :draft,
  ranking: Ranking = :minutes_spent,
}

// One trainee's work on one exercise. `named` is the stretch that they diagnosed, once they have.
pub data Attempt { readings: List<Reading> = [], named: Size? = none }

pub type State {
  // By user id. Email addresses are kept with the accounts, where a query on this can't see them.
  pub names: store.Table<Text, UserName> = store.Table(),
  pub exercises: store.Table<Text, Exercise> = store.Table(),  // by id

  // The broken stretch, by its exercise's id, which is also its owner.
  pub breaks: store.Table<Text, Private<Size>> = store.Table(),

  // By exercise and trainee. The trainee owns it.
  pub attempts: store.Table<(Text, Text), Private<Attempt>> = store.Table(),

  pub joining: Joining = :open,
}

pub State is store.Tables

pub const database = saved_state.Database<State>.new()

// Users sign in with an email address that they've shown is theirs. Their session is in a cookie.
pub const store_options: saved_state.Options = saved_state.Options {
  members: members.Options {
    token_transport: :cookie,
    names: :confirmed_emails,
    // So that an admin who leaves can be removed by another. Any admin can then demote or disable
    // the rest.
    top_role: Role.admin.rank(),
  },
}

pub State is saved_state.Stored {
  keeps_members = true
  keeps_jobs = true
  staff_role = Role.instructor.rank()  // The lowest rank for an export that takes `Staff`.

  // This runs after every change, and if a rule is broken, nothing is saved. Each `proved require`
  // shows that no mutation can break its rule, including one that's added later.
  fn rules(before: State, after: State, edit tx: saved_state.Tx) {
    // A new table won't compile until it's listed here. rules.stet covers those with a `_`.
    State { names, exercises: _, breaks: _, attempts: _, joining } = after
    is_instructor = tx.role >= Role.instructor.rank()

    only_own_name = names.all_changes(before.names, (member_id, _, _) => member_id == tx.user_id)
    tx.guard_rule("only an instructor can set someone else's name", only_own_name or is_instructor)

    kept_choice = tx.keeps_rule(
      "only an admin chooses who may join",
      joining == before.joining or tx.role >= Role.admin.rank(),
    )
    proved require kept_choice

    // Each account gets its name in the change that adds it.
    nobody_is_added = names.all_changes(before.names, (_, was, _) => was is not none)
    kept_invitations = tx.keeps_rule(
      "while joining is by invitation, only an instructor adds someone",
      before.joining == :open or is_instructor or nobody_is_added,
    )
    proved require kept_invitations

    kept_authors = tx.keeps_rule(
      "only an instructor changes an exercise",
      is_instructor or rules.exercises_are_untouched(before, after),
    )
    proved require kept_authors

    kept_lines = tx.keeps_rule(
      "an opened line, its break and its ranking never change",
      rules.opened_lines_are_fixed(before, after),
    )
    proved require kept_lines

    kept_stages =
      tx.keeps_rule("an exercise never goes back a stage", rules.stages_go_forward(before, after))
    proved require kept_stages

    kept_workers = tx.keeps_rule(
      "only its trainee adds to an attempt, while the exercise is open",
      rules.only_own_work(before, after, tx.user_id, is_instructor),
    )
    proved require kept_workers

    kept_work =
      tx.keeps_rule("no test or diagnosis is taken back", rules.work_is_kept(before, after))
    proved require kept_work
  }

  // These are tested on the rows that a release starts with, too.
  fn invariants(before: State, after: State, edit checks: saved_state.Checks) {
    kept_breaks =
      checks.keeps_rule("every line has one break", rules.lines_have_a_break(before, after))
    proved require kept_breaks

    kept_readings = checks.keeps_rule(
      "there's a tone before the break, and none after it",
      rules.readings_are_true(before, after),
    )
    proved require kept_readings

    kept_charges = checks.keeps_rule(
      "nobody is charged twice for a point",
      rules.points_are_tested_once(before, after),
    )
    proved require kept_charges

    kept_diagnoses = checks.keeps_rule(
      "a named stretch is on the line",
      rules.diagnoses_are_on_the_line(before, after),
    )
    proved require kept_diagnoses
  }
}
