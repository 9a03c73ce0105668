// A refused save's reason can be read without scrolling.
import test_tabs { BrowserTab, css }
import server/scenarios
import ./authoring { save_and_share, two_editors }
import ./main { play }

const phone_height = 844

// The top and the bottom of what neither bar covers. A visitor's screens have no bars.
fn clear_part(tab: BrowserTab, height: Int) -> (F64, F64) {
  if not tab.is_visible(css(".shell > header")) { return (0.0, F64(height)) }
  (header, nav) = (tab.bounding_box(css(".shell > header")), tab.bounding_box(css(".shell nav")))
  bottom = header.y + header.height
  (bottom, if nav.y > bottom { nav.y } else { F64(height) })
}

// Scrolls until the target is as low as it can be in sight, which leaves no room for a message.
fn lower(tab: BrowserTab, target: Str, height: Int) {
  box = tab.bounding_box(target)
  tab.scroll_by(css("body"), 0.0, box.y + box.height + 2.0 - clear_part(tab, height).1)
}

fn expect_in_sight(tab: BrowserTab, target: Str, height: Int) {
  (top, bottom) = clear_part(tab, height)
  for box in tab.bounding_boxes(target) { expect top <= box.y and box.y + box.height <= bottom }
}

fn tap_save_above_the_bar(tab: BrowserTab) {
  tab.resize(390, phone_height)
  lower(tab, "Save draft", phone_height)
  tab.tap("Save draft")
}

test "on a phone, the reason for refusing two points with one name comes into sight"
    with scenarios, test_tabs {
  play(() => {
    (tab, _) = two_editors()
    tab.type("Name of point 2", "P1")
    tap_save_above_the_bar(tab)
    reason = "Give each point a different name, so that trainees can tell them apart."
    expect_in_sight(tab, css(".form-error", text: reason), phone_height)
  })
}

test "on a phone, all of the refusal of a clashing edit comes into sight, at each press"
    with scenarios, test_tabs {
  play(() => {
    (mine, theirs) = two_editors()
    mine.type("Minutes at point 1", "5")
    theirs.type("Minutes at point 1", "6")
    save_and_share(theirs)
    for _ in 0..2 {
      tap_save_above_the_bar(mine)
      for words in ["That wasn't saved", "This changed to “6”"] {
        expect_in_sight(mine, css("[role=alert]", showing: words), phone_height)
      }

      for answer in ["Keep mine", "Use theirs"] { expect_in_sight(mine, answer, phone_height) }
    }
  })
}
