// What's typed in an editor is kept on the device until it's saved or canceled, and then erased.
import calls { Edit }
import test_tabs { BrowserTab, TabStorageArea, css }
import server/scenarios { wait }
import ./authoring { Design }
import ./main { play }
import ./helpers/editor { editor, save_and_share, two_editors, while_away }
import ./helpers/lines { as_it_is, mill_lane }
import ./helpers/users { invited, sign_in_by_form, signed_in }

test "a line that's being laid out lasts through a reload" with scenarios, test_tabs {
  play(() => {
    tab = signed_in("admin").open_tab("/new")
    tab.type("Title", "Mill Lane")
    tab.click("Add a point")
    tab.type("Name of point 1", "Corner")
    tab.type("Minutes at point 1", "17")
    tab.click("Stretch B")
    tab.reload()
    expect tab.texts(css(".stop b")) == ["Exchange", "Corner", "House"]
    tab.click("Save draft")
    expect tab.is_visible("The break is in stretch B, between Corner and the house.")
  })
}

fn form_contents(tab: BrowserTab) -> List<Text> {
  var contents = tab.texts(css(".broken .tag")) + [tab.value("Title"), tab.value("Ranked by")]
  for number in 1..=tab.count(css(".point")) {
    for part in ["Name of", "Kind of", "Minutes at"] {
      contents.push(tab.value("{part} point {number}"))
    }
  }

  contents
}

type Leaving = reload | link_and_back | close_tab

test "every kind of edit is still there after every way of leaving the editor"
    with scenarios, test_tabs {
  set_time_limit(5m)

  // Each kind of control, with what's typed in it, or none if it's pressed.
  controls: List<(Text, Text?)> = [
    ("Title", "Mill Road"),
    ("Add a point", none),
    ("Remove point 1", none),
    ("Kind of point 1", "Manhole"),
    ("Minutes at point 1", "99"),
    ("Stretch A", none),
    ("Ranked by", "Method"),
  ]
  play(() => {
    ines = signed_in("admin")
    var tab = editor(ines, each(true, false))
    (control, entry) = controls[each(0..controls.size)]
    if entry is some(text) { tab.type(control, text) } else { tab.click(control) }
    (address, contents) = (tab.address(), form_contents(tab))
    match Leaving.all[each(0..Leaving.all.size)] {
      :reload => tab.reload()
      :link_and_back => {
        tab.click("Standings")
        tab.back()
      }
      :close_tab => {
        tab.close()
        tab = ines.open_tab(address)
      }
    }

    expect form_contents(tab) == contents
  })
}

test "what was typed can still be read after a colleague deletes the draft"
    with scenarios, test_tabs {
  play(() => {
    ines = signed_in("admin")
    id = ines.send(Server.authoring.create(mill_lane()))
    tab = invited("omar", :instructor).0.open_tab("/exercises/{id}/edit")
    tab.type("Name of point 1", "Corner")
    ines.send(Server.authoring.delete(as_it_is(ines, id)))
    wait(5s)
    expect tab.screen().contains("may have been deleted") and tab.screen().contains("Corner")
  })
}

// ## What's left on the device

test "saving, canceling or signing out leaves no break on the device" with scenarios, test_tabs {
  set_time_limit(2m)
  play(() => {
    tab = editor(signed_in("admin"), each(true, false))
    tab.click("Stretch A")
    wait(5s)
    expect not tab.stored_keys(:unsent).is_empty()
    ending = each("Save draft", "Cancel", "Account")
    tab.click(ending)
    if ending == "Account" {
      tab.click("Sign out")
      sign_in_by_form(tab, "admin", "a-password")  // A tab only lists its own account's keys.
    }

    wait(5s)
    expect tab.stored_keys(:unsent).is_empty()
  })
}

// All that the browser has stored, in every area.
fn on_device(tab: BrowserTab) -> Text {
  var stored = ""
  for area in TabStorageArea.all {
    for key in tab.stored_keys(area) { stored += tab.stored(area, key) else "" }
  }

  stored
}

test "saving or canceling erases edits that couldn't be put back, but not another draft's"
    with scenarios, test_tabs {
  set_time_limit(2m)
  play(() => {
    (mine, theirs) = two_editors()
    (address, other_id) =
      (mine.address(), signed_in("admin").send(Server.authoring.create(mill_lane())))
    mine.visit("/exercises/{other_id}/edit")
    mine.type("Title", "Back Lane")
    mine.visit(address)
    mine.click("Stretch A")
    mine.type("Minutes at point 1", "99")
    theirs.click("Remove point 1")
    mine.click("Exercises")
    save_and_share(theirs)
    for button in [css(`a[href="` + address.replace("/edit", "") + `"]`), "Edit"] {
      mine.click(button)
    }

    expect mine.is_visible("These couldn't be put back:")

    for button in each(["Cancel"][..], ["Stretch A", "Save draft"][..]) { mine.click(button) }
    wait(5s)
    expect not on_device(mine).contains("It's hidden") and mine.stored_keys(:unsent).size == 1
    mine.visit(address)
    expect not mine.screen().contains("couldn't be put back")
    mine.visit("/exercises/{other_id}/edit")
    expect mine.value("Title") == "Back Lane"
  })
}

// How an editor comes to have an unsaved edit besides the one in its form.
type Stray = from_closed_tab | in_open_tab | outdated

test "no editor leaves anything that was typed in it on the device, once it's saved or canceled"
    with scenarios, test_tabs {
  set_time_limit(10m)
  play(() => {
    ines = signed_in("admin")
    id = ines.send(Server.authoring.create(mill_lane()))
    address = each("/new", "/exercises/{id}/copy", "/exercises/{id}/edit")
    (tab, other) = (ines.open_tab(address), ines.open_tab(address))
    for (typist, text) in [(other, "Earlier"), (tab, "Secret")] {
      if address == "/new" { typist.click("Start from Short drop") }
      typist.type("Title", text)
      typist.type("Name of point 1", "{text} pole")
      typist.click("Stretch A")
    }

    stray = Stray.all[each(0..Stray.all.size)]
    match stray {
      :from_closed_tab => other.close()
      :in_open_tab => {}
      :outdated => {
        other.close()
        shorter = Design { ..mill_lane(), points: mill_lane().points[1..].list() }
        while_away(tab, () => {
          _ = ines.send(Server.authoring.update(id, Edit.of(mill_lane(), shorter)))
        })
      }
    }

    wait(5s)
    expect on_device(tab).contains("Secret")
    tab.click(each("Save draft", "Cancel"))
    wait(5s)
    expect tab.address() != address and not on_device(tab).contains("Secret")
    if stray == :in_open_tab {
      // That's another editor, which is still in use.
      expect other.value("Title") == "Earlier" and tab.stored_keys(:unsent).size == 1
      other.click("Cancel")
      wait(5s)
    }

    expect not on_device(tab).contains("Earlier") and tab.stored_keys(:unsent).is_empty()
  })
}
