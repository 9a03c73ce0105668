// Instructors at work in the editor.
import test_tabs { BrowserTab, css }
import server/scenarios { TestClient, wait }
import ../authoring
import ./lines { mill_lane }
import ./users { invited, signed_in }

// Opens the editor on a line that could be saved as it is.
pub fn editor(instructor: TestClient, is_new: Bool) -> BrowserTab {
  if not is_new {
    id = instructor.send(Server.authoring.create(mill_lane()))
    return instructor.open_tab("/exercises/{id}/edit")
  }

  tab = instructor.open_tab("/new")
  tab.type("Title", "Mill Lane")
  tab.click("Start from Town street")
  tab.click("Stretch D")
  tab
}

// Starts a copy of an exercise, and leaves it open in the editor.
pub fn copy_in_editor(instructor: TestClient, id: Str) -> BrowserTab {
  tab = instructor.open_tab("/exercises/{id}")
  tab.click("Make a copy")
  tab
}

pub fn two_editors() -> (BrowserTab, BrowserTab) {
  mine = editor(signed_in("admin"), false)
  theirs = invited("omar", :instructor).0.open_tab(mine.address())
  (mine, theirs)
}

// Saves, and waits for that to reach the other editor, where it joins what's been changed there.
pub fn save_and_share(tab: BrowserTab) {
  tab.click("Save draft")
  expect tab.is_visible("Open to trainees")
  wait(5s)
}

// Ines leaves the editor without saving, and opens it again once `meanwhile` has happened.
pub fn while_away(tab: BrowserTab, meanwhile: fn()) {
  address = tab.address()
  tab.click("Exercises")
  meanwhile()
  tab.visit(address)
}

// A point's or a stretch's number, from 0. It wraps round if the line is shorter.
pub type Nth = Int where 0 <= it <= 5

// One thing that an instructor does to a line. Tests also draw these at random.
pub type Change = remove(Nth) | recost(Nth) | move_down(Nth) | move_break(Nth) | add

// A new cost or name includes `mark`, so two instructors with different marks never type the same.
pub fn make_changes(tab: BrowserTab, changes: [Change], mark: Int = 50) {
  for i, change in changes {
    size = tab.count(css(".point"))
    match change {
      :remove(nth) => tab.click("Remove point {nth % size + 1}")
      :recost(nth) => tab.type("Minutes at point {nth % size + 1}", "{mark}")
      :move_down(nth) => {
        tab.click("Move {tab.value("Name of point {nth % (size - 1) + 1}")}")
        for key in ["down", "enter"] { tab.press(key) }
      }
      :move_break(nth) => tab.click("Stretch {Char(u8('A' + nth % (size + 1)))}")
      :add => {
        tab.click("Add a point")
        tab.type("Name of point {size + 1}", "N{mark + i}")
        tab.type("Minutes at point {size + 1}", "5")
      }
    }
  }
}
