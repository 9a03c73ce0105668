// Where an instructor lays out a new exercise, or changes a draft. Stet needs a form's own view to
// say whether it starts blank or follows a saved value, so the three screens have two forms.
import calls { Edit }
import drafts
import editing { Draft }
import router
import ../../share/placing { Ends, Place }
import ../../src/account
import ../../src/authoring { Authored, Design }
import ./design_fields { DesignFields }
import ./form_placing { StoppedSave, stop_if_due }
import ./layout { Shell }

view NewExercise() at "/new" in Shell {
  live is_instructor = await Server.account.is_instructor()

  <EditorPage title="New exercise">
    if @is_instructor {
      <CreateForm form_key="1" autosave_name="new exercise" cancel_to="/"/>
    } else {
      <p class="alert">"Only an instructor can lay out an exercise."</p>
    }
  </EditorPage>
}

view EditExercise(id: Text) at "/exercises/{id}/edit" in Shell {
  live authored = await Server.authoring.one(id)

  <EditorPage title="Edit exercise">
    if @authored.stage != :draft {
      <p class="alert warning">"This is no longer a draft, so changes can't be saved."</p>
    }
    <UpdateForm authored={@authored}/>
  </EditorPage>
}

// "Make a copy" usually saves a draft at once, and opens that in EditExercise. It comes here only
// for an old line whose names now count as the same, which can't be saved until they're changed.
view RenameToCopy(id: Text) at "/exercises/{id}/copy" in Shell {
  live original = await Server.authoring.one(id)

  <EditorPage title="Copy exercise">
    <p class="alert warning">"To save this copy, rename any points that look alike."</p>
    <CreateForm
      start={@original.design}
      form_key={id}
      autosave_name="copy"
      cancel_to="/exercises/{id}"
    />
  </EditorPage>
}

view EditorPage(title: Str, children: view()) {
  <title>{title}</title>
  <main class="flow">
    <h1>{title}</h1>
    children()
  </main>
}

// Unsaved edits are kept on the device under the form's key and its Autosave's name.
view CreateForm(start: Design? = none, form_key: Str, autosave_name: Str, cancel_to: Href) {
  var draft =
    Draft<Design>.blank().preset((edit blank) => if start is some(design) { blank.set(design) })
  live exit = editor_exit()

  <form
    edits={edit @draft}
    key={form_key}
    on.submit={
      id = await Server.authoring.create(form)
      @exit.erase_edits_and_go("/exercises/{id}")
    }
  >
    <drafts.Autosave name={autosave_name}/>
    <DesignFields design={edit @draft}/>
    <Buttons on.cancel={@exit.erase_edits_and_go(cancel_to)}/>
  </form>
}

view UpdateForm(authored: Authored) {
  var draft = Draft.of(authored.design)
  live exit = editor_exit()
  live theirs = Place.on(authored.design.points, authored.design.broken)
  var shown: Ends? = none  // by the last save that was stopped

  fn save(change: Edit<Design>) {
    stop_if_due(@draft, @theirs, @shown)
    _ = await Server.authoring.update(authored.id, change)
  }

  fn leave() { @exit.erase_edits_and_go("/exercises/{authored.id}") }

  <form
    edits={edit @draft}
    key={authored.id}
    on.submit={
      await save(form)
      leave()
    }
  >
    <drafts.Autosave name="exercise"/>
    <DesignFields design={edit @draft} theirs={@theirs}/>
    <Buttons on.cancel={leave()}/>
    <StoppedSave design={@draft} theirs={@theirs} on.show={@shown = value}/>
  </form>
}

// A form erases only the edit that it's showing. Its screen can have others, from a closed tab or
// that couldn't be put back, and they may give away the break.
helper editor_exit() {
  var path = "/" + router.segments().join("/")

  pub fn erase_edits_and_go(to: Href) {
    for unsaved in drafts.all.filter(it => it.path == @path) {
      // Discarding one that another tab is using would empty that tab's form.
      if unsaved.status != :elsewhere { drafts.discard(unsaved) }
    }

    router.push(to)
  }
}

view Buttons(on.cancel) {
  <footer>
    <button class="primary">"Save draft"</button>
    <button
      type="button"
      on.click={
        form.reset()
        on.cancel()
      }
    >
      "Cancel"
    </button>
  </footer>
}
