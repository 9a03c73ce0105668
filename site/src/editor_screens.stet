// Where an instructor lays out a new exercise, or changes a draft.
import calls { Edit }
import drafts
import editing { Draft }
import router
import ../../share/placing { Ends, Place }
import ../../src/account
import ../../src/authoring { Design }
import ./design_fields { DesignFields }
import ./form_placing { StoppedSave, stop_if_due }
import ./layout { Shell }

view NewExercise() at "/new" in Shell {
  live is_instructor = await Server.account.is_instructor()
  var draft = Draft<Design>.blank()
  live editor = editor_screen()

  <title>"New exercise"</title>
  <main class="flow">
    <h1>"New exercise"</h1>
    if @is_instructor {
      <form
        edits={edit @draft}
        key={1}
        on.submit={
          id = await Server.authoring.create(form)
          @editor.leave("/exercises/{id}")
        }
      >
        <drafts.Autosave name="new exercise"/>
        <DesignFields design={edit @draft}/>
        <Buttons on.cancel={@editor.leave("/")}/>
      </form>
    } else {
      <p class="alert">"Only an instructor can lay out an exercise."</p>
    }
  </main>
}

// An older line may have names that a new one can't, so its copy is changed before it's saved.
view CopyExercise(id: Text) at "/exercises/{id}/copy" in Shell {
  live original = await Server.authoring.one(id)
  var draft = Draft<Design>.blank().preset((edit blank) => blank.set(@original.design))
  live editor = editor_screen()

  <title>"Copy exercise"</title>
  <main class="flow">
    <h1>"Copy exercise"</h1>
    <p class="alert warning">"To save this copy, rename any points that look alike."</p>
    <form
      edits={edit @draft}
      key={id}
      on.submit={
        copy_id = await Server.authoring.create(form)
        @editor.leave("/exercises/{copy_id}")
      }
    >
      <drafts.Autosave name="copy"/>
      <DesignFields design={edit @draft}/>
      <Buttons on.cancel={@editor.leave("/exercises/{id}")}/>
    </form>
  </main>
}

view EditExercise(id: Text) at "/exercises/{id}/edit" in Shell {
  live authored = await Server.authoring.one(id)
  var draft = Draft.of(@authored.design)
  live editor = editor_screen()
  live theirs = Place.on(@authored.design.points, @authored.design.broken)
  var shown: Ends? = none  // by the last save that was stopped

  fn save(change: Edit<Design>) {
    stop_if_due(@draft, @theirs, @shown)
    _ = await Server.authoring.update(id, change)
  }

  <title>"Edit exercise"</title>
  <main class="flow">
    <h1>"Edit exercise"</h1>
    if @authored.stage != :draft {
      <p class="alert warning">"This is no longer a draft, so changes can't be saved."</p>
    }
    <form
      edits={edit @draft}
      key={id}
      on.submit={
        await save(form)
        @editor.leave("/exercises/{id}")
      }
    >
      <drafts.Autosave name="exercise"/>
      <DesignFields design={edit @draft} theirs={@theirs}/>
      <Buttons on.cancel={@editor.leave("/exercises/{id}")}/>
      <StoppedSave design={@draft} theirs={@theirs} on.show={@shown = value}/>
    </form>
  </main>
}

// A form erases only the edit that it's showing. Its screen can have others, from a closed tab or
// that couldn't be put back, and they may give away the break.
helper editor_screen() {
  var path = "/" + router.segments().join("/")

  pub fn leave(to: Href) {
    for unsaved in drafts.all.filter(it => it.path == @path) {
      // Discarding one that another tab is using would empty that tab's form.
      if unsaved.status != :elsewhere { drafts.discard(unsaved) }
    }

    router.push(to)
  }
}

view Buttons(on.cancel) {
  <footer>
    <button class="primary">"Save draft"</button>
    <button
      type="button"
      on.click={
        form.reset()
        on.cancel()
      }
    >
      "Cancel"
    </button>
  </footer>
}
