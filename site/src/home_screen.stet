// The first screen, which has a card for each exercise.
import icons { Icon }
import ../../share/exercise { Stage }
import ../../src/account
import ../../src/exercises { Listed }
import ./diagram { Skyline }
import ./layout { Shell }
import ./parts { OutcomeBadge, ParBadge }

view HomeScreen() at "/" in Shell {
  live listed = await Server.exercises.list()
  live is_instructor = await Server.account.is_instructor()

  <main class="flow">
    <header>
      <hgroup>
        <h1>"Exercises"</h1>
        <p>"Each of these lines has one hidden break."</p>
      </hgroup>
      if @is_instructor {
        <a class="button primary" href="/new"><Icon name={icons.plus}/>"New exercise"</a>
      }
    </header>
    if @listed.is_empty() { <NoExercises is_instructor={@is_instructor}/> }
    for stage in [Stage.open, Stage.draft, Stage.closed] key stage {
      group = @listed.filter(it => it.stage == stage)
      if not group.is_empty() {
        <h2>{stage.label}</h2>
        <ul class="cards">
          for item in group { <Card listed={item}/> }
        </ul>
      }
    }
  </main>
}

view NoExercises(is_instructor: Bool) {
  <div class="empty">
    <Icon name={icons.phone_call}/>
    <h2>"No faults have been reported"</h2>
    <p>
      if is_instructor {
        "Lay out a line of your own, or start from a ready-made one."
      } else {
        "An exercise will show here as soon as your instructor opens it."
      }
    </p>
  </div>
}

view Card(listed: Listed) {
  <li>
    <Skyline points={listed.points}/>
    <div class="body">
      <a href="/exercises/{listed.id}">{listed.title}</a>
      <small class="muted">
        {listed.points.size.with_noun("test point", "test points")}
        if listed.par_minutes is some(par) { " · Par {par} min" }
      </small>
      <div class="row progress">
        match listed.progress {
          :own(outcome, minutes, measure) => {
            <OutcomeBadge outcome={outcome}/>
            if outcome != :not_started { <b class="end">"{minutes} min"</b> }
            match measure {
              some(:over_par(over)) => <ParBadge over={over}/>
              some(:lost(lost)) => <span>"{lost} min lost"</span>
              none => {}
            }
          }
          :class(_, _) if listed.stage == :draft => <span class="muted">
            "Hidden from trainees"
          </span>
          :class(0, _) => <span class="muted">"Nobody has started"</span>
          :class(started, diagnosed) => <span>"{started} started, {diagnosed} diagnosed"</span>
        }
      </div>
    </div>
  </li>
}
