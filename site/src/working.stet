// Where a trainee looks for the break. It shows their readings, and leaves the reasoning to them.
import icons { Icon }
import widgets/dialog
import ../../share/exercise { Ranking }
import ../../src/exercises { Job }
import ../../src/fieldwork
import ./diagram { Diagram, StretchButton }
import ./parts { FaultReport, RankingBadge }
import ./wording { between, letter, heard }

pub view Working(job: Job) {
  var chosen: Int? = none
  live tones = Map.of(job.readings, reading => (Int(reading.point), reading.has_tone))

  fn test_point(index: Int) {
    point = copy job.points[index]
    detail = "It takes {point.minutes.with_noun("minute", "minutes")}, and can't be taken back."
    if await dialog.confirm("Test at {point.name}?", detail: detail, accept: "Clip on and listen") {
      await Server.fieldwork.test_point(job.id, index)
    }
  }

  <title>{job.title}</title>
  <header>
    <hgroup>
      <h1>{job.title}</h1>
      <p>"One stretch of this line is broken. {goal(job.ranking)}"</p>
      <RankingBadge ranking={job.ranking}/>
    </hgroup>
  </header>
  <FaultReport report={job.report}/>
  <Diagram points={job.points} tones={@tones}>
    view tag(stretch) {
      <StretchButton
        points={job.points}
        stretch={stretch}
        is_chosen={@chosen == stretch}
        on.click={@chosen = stretch}
      />
    }
    view detail(index, point) {
      <small class="muted">"{point.minutes} min"</small>
      if not @tones.has(index) {
        <button
          class="small"
          aria-label="Test {point.name}, {point.minutes} min"
          on.click={await test_point(index)}
        >
          <Icon name={icons.phone}/>"Test"
        </button>
      }
    }
  </Diagram>
  <div class="columns">
    <FieldLog job={job}/>
    <Diagnosis job={job} chosen={@chosen}/>
  </div>
}

table goal(ranking: Ranking) -> Str {
  :minutes_spent => "Find it in as few minutes as you can."
  :method        => "Choose the tests that find it quickest on average. Your choices count, and not your luck."
}

view FieldLog(job: Job) {
  live minutes = job.readings.sum(reading => Int(job.points[reading.point].minutes))

  <div class="card stack">
    <div class="row">
      <h2>"Your tests"</h2>
      <output class="end clock" aria-label="Time spent">
        <Icon name={icons.timer}/>"{@minutes} min"
      </output>
    </div>
    <ol class="list" aria-live="polite">
      for i, reading in job.readings {
        point = job.points[reading.point]
        <li>
          <div>"{i + 1}. {point.name}"</div>
          <span class="status" class.success={reading.has_tone}>{heard(reading.has_tone)}</span>
          <span class="number cost">"{point.minutes} min"</span>
        </li>
      }
    </ol>
    if job.readings.is_empty() {
      <p class="muted">
        "Test a point to listen for a dial tone there. Points before the break have one, and points after it don't."
      </p>
    }
  </div>
}

view Diagnosis(job: Job, chosen: Int?) {
  fn diagnose() {
    stretch = chosen else return
    detail =
      "That's {between(job.points, stretch)}. A diagnosis is final, and you can't test after it."
    if await dialog.confirm(
      "Is the break in stretch {letter(stretch)}?",
      detail: detail,
      accept: "That's my diagnosis",
    ) {
      await Server.fieldwork.diagnose(job.id, stretch)
    }
  }

  <div class="card stack">
    <h2>"Your diagnosis"</h2>
    if chosen is some(stretch) {
      <p><b>"Stretch {letter(stretch)}"</b> ", {between(job.points, stretch)}"</p>
    } else {
      <p>"When you know where the break is, choose that stretch's letter on the line."</p>
    }
    <p class="muted">"For full credit, your own tests have to rule out every other stretch."</p>
    <button class="primary" disabled={chosen is none} on.click={await diagnose()}>
      "Name this stretch"
    </button>
  </div>
}
