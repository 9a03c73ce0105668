// An exercise goes from draft to open to closed, and only a draft can be changed.
import calls { Edit }
import test_tabs
import server/scenarios { wait }
import ./authoring
import ./exercises
import ./main { play }
import ./helpers/lines { as_it_is, mill_lane, opened }
import ./helpers/users { invited, joined, signed_in }

test "a trainee sees an exercise from when it's opened until it's deleted" with scenarios {
  play(() => {
    (ines, ann) = (signed_in("admin"), joined("ann"))
    id = ines.send(Server.authoring.create(mill_lane()))
    expect ann.send(Server.exercises.list()).is_empty()
    expect ines.send(Server.authoring.close(id)) fails e
      and e.message.contains("hasn't been opened")
    ines.send(Server.authoring.open(as_it_is(ines, id)))
    expect ann.send(Server.exercises.list()).map(it => it.stage) == [:open]
    ines.send(Server.authoring.delete(as_it_is(ines, id)))
    expect ann.send(Server.exercises.list()).is_empty()
  })
}

test "an opened exercise can't be edited, and a closed one can't be reopened" with scenarios {
  play(() => {
    ines = signed_in("admin")
    id = opened(ines, mill_lane())
    moving = Server.authoring.update(id, Edit.of(mill_lane(), mill_lane(broken: 0)))
    expect ines.send(moving) fails e and e.message.contains("can't be changed")
    ines.send(Server.authoring.close(id))
    expect ines.send(Server.authoring.open(as_it_is(ines, id))) fails e
      and e.message.contains("already been opened")
  })
}

test "a draft that a colleague has changed isn't opened, deleted or overwritten unseen"
    with scenarios {
  play(() => {
    (ines, (omar, _)) = (signed_in("admin"), invited("omar", :instructor))
    id = ines.send(Server.authoring.create(mill_lane()))
    seen = as_it_is(ines, id)
    _ = omar.send(Server.authoring.update(id, Edit.of(mill_lane(), mill_lane(broken: 0))))
    late_edit = Server.authoring.update(id, Edit.of(mill_lane(), mill_lane(broken: 5)))
    expect ines.send(late_edit) fails e and e.code == "changed_elsewhere"
    expect ines.send(Server.authoring.open(seen)) fails e and e.code == "changed_elsewhere"
    expect ines.send(Server.authoring.delete(seen)) fails e and e.code == "changed_elsewhere"
  })
}

test "an editor whose draft a colleague opens says so, and keeps what it can't save"
    with scenarios, test_tabs {
  play(() => {
    (ines, (omar, _)) = (signed_in("admin"), invited("omar", :instructor))
    id = ines.send(Server.authoring.create(mill_lane()))
    tab = ines.open_tab("/exercises/{id}/edit")
    tab.type("Title", "Mill Road")
    omar.send(Server.authoring.open(as_it_is(omar, id)))
    wait(5s)
    expect tab.is_visible("This is no longer a draft, so changes can't be saved.")
    tab.click("Save draft")
    expect tab.is_visible(
      "This exercise has been opened, so it can't be changed. Make a copy instead."
    )
    expect tab.value("Title") == "Mill Road"
      and as_it_is(ines, id).value.design.title == "Mill Lane"
  })
}
