// Where an instructor lays out a new exercise, or changes a draft.
import drafts
import editing { Draft }
import router
import ../../src/account
import ../../src/authoring { Design }
import ./design_fields { DesignFields }
import ./layout { Shell }

view NewExercise() at "/new" in Shell {
  live is_instructor = await Server.account.is_instructor()
  var draft = Draft<Design>.blank()

  <title>"New exercise"</title>
  <main class="flow">
    <h1>"New exercise"</h1>
    if @is_instructor {
      <form
        edits={edit @draft}
        key={1}
        on.submit={
          id = await Server.authoring.create(form)
          router.push("/exercises/{id}")
        }
      >
        <drafts.Autosave name="new exercise"/>
        <DesignFields design={edit @draft}/>
        <Buttons on.cancel={router.push("/")}/>
      </form>
    } else {
      <p class="alert">"Only an instructor can lay out an exercise."</p>
    }
  </main>
}

// An older line may have names that a new one can't, so its copy is changed before it's saved.
view CopyExercise(id: Text) at "/exercises/{id}/copy" in Shell {
  live original = await Server.authoring.one(id)
  var draft = Draft<Design>.blank().preset((edit blank) => blank.set(@original.design))

  <title>"Copy exercise"</title>
  <main class="flow">
    <h1>"Copy exercise"</h1>
    <p class="alert warning">"To save this copy, rename any points that look alike."</p>
    <form
      edits={edit @draft}
      key={id}
      on.submit={
        copy_id = await Server.authoring.create(form)
        router.push("/exercises/{copy_id}")
      }
    >
      <drafts.Autosave name="copy"/>
      <DesignFields design={edit @draft}/>
      <Buttons on.cancel={router.push("/exercises/{id}")}/>
    </form>
  </main>
}

view EditExercise(id: Text) at "/exercises/{id}/edit" in Shell {
  live authored = await Server.authoring.one(id)
  var draft = Draft.of(@authored.design)

  <title>"Edit exercise"</title>
  <main class="flow">
    <h1>"Edit exercise"</h1>
    if @authored.stage != :draft {
      <p class="alert warning">"This is no longer a draft, so changes can't be saved."</p>
    }
    <form
      edits={edit @draft}
      key={id}
      on.submit={
        await Server.authoring.update(id, form)
        router.push("/exercises/{id}")
      }
    >
      <drafts.Autosave name="exercise"/>
      <DesignFields design={edit @draft}/>
      <Buttons on.cancel={router.push("/exercises/{id}")}/>
    </form>
  </main>
}

view Buttons(on.cancel) {
  <footer>
    <button class="primary">"Save draft"</button>
    <button
      type="button"
      on.click={
        form.reset()
        on.cancel()
      }
    >
      "Cancel"
    </button>
  </footer>
}
