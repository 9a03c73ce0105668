// An exercise as its instructors see it.
import calls
import icons { Icon }
import router
import widgets/dialog
import ../../share/line { look_alike_names }
import ../../src/authoring { Authored }
import ../../src/debrief { CostlyChoice }
import ../../src/results { Results }
import ./comparison { Comparison }
import ./costliest { Costliest }
import ./diagram { Diagram }
import ./parts { FaultReport, RankingBadge, StageBadge }
import ./wording { between, letter }

pub view Teaching(authored: Authored, results: Results, costliest: [CostlyChoice]) {
  live design = authored.design

  <title>{@design.title}</title>
  <header>
    <hgroup>
      <h1>{@design.title} " " <StageBadge stage={authored.stage}/></h1>
      <p>
        "The break is in stretch {letter(@design.broken)}, {between(@design.points, @design.broken)}."
      </p>
      <RankingBadge ranking={@design.ranking}/>
    </hgroup>
    <Buttons authored={authored} has_work={not results.scores.is_empty()}/>
  </header>
  <FaultReport report={@design.report}/>
  <Diagram points={@design.points} broken={@design.broken}>
    view detail(index, point) {
      <small class="muted">"{point.minutes} min"</small>
      if results.times_tested.get(index) is some(count) and count > 0 {
        <span class="badge">"{count} tested"</span>
      }
    }
  </Diagram>
  if authored.stage == :draft {
    <p class="muted">
      "Trainees can't see this exercise until you open it. Par for this break is {results.par_minutes} min."
    </p>
  } else {
    <Comparison id={authored.id} results={results}/>
    <Costliest points={@design.points} choices={costliest}/>
  }
}

view Buttons(authored: Authored, has_work: Bool) {
  live decision = calls.deciding_on(authored)

  fn open() {
    var detail = "After that, its line, its costs, its break and its ranking can't be changed."
    known_from = await Server.authoring.known_from(authored.id)
    if known_from is some(title) {
      detail += " Trainees may already know this break from {title}."
    }

    if await dialog.confirm("Open this exercise?", detail: detail, accept: "Open it") {
      await Server.authoring.open(@decision.seen)
    }
  }

  fn close() {
    detail = "Every trainee will be shown the break, and anyone who is still working won't be able to finish. It can't be reopened."
    if await dialog.confirm("Close this exercise?", detail: detail, accept: "Close it") {
      await Server.authoring.close(authored.id)
    }
  }

  fn delete() {
    if await dialog.confirm("Delete this exercise?", accept: "Delete it", is_destructive: true) {
      await Server.authoring.delete(@decision.seen)
      router.replace("/")
    }
  }

  fn make_copy() {
    id = await Server.authoring.create(authored.design) catch error {
      if error.message != look_alike_names { fail error }

      // An earlier release allowed names that now count as the same. RenameToCopy has them changed.
      return router.push("/exercises/{authored.id}/copy")
    }

    router.push("/exercises/{id}/edit")
  }

  <div class="row">
    if not has_work {
      <button class="ghost" on.click={await delete()}><Icon name={icons.trash_2}/>"Delete"</button>
    }
    <button class="ghost" on.click={await make_copy()}>
      <Icon name={icons.files}/>"Make a copy"
    </button>
    if authored.stage == :draft {
      <a class="button" href="/exercises/{authored.id}/edit"><Icon name={icons.pencil}/>"Edit"</a>
      <button class="primary" on.click={await open()}>"Open to trainees"</button>
    } else if authored.stage == :open {
      <button on.click={await close()}><Icon name={icons.lock}/>"Close exercise"</button>
    }
  </div>
}
