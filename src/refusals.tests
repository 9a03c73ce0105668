// A refused save's reason can be read without scrolling.
import test_tabs { BrowserTab, css, open_tab }
import server/scenarios { wait }
import ./authoring
import ./main { play }
import ./helpers/editor { save_and_share, two_editors }
import ./helpers/lines { mill_lane }
import ./helpers/users { signed_in }

const phone_height = 844

// The top and the bottom of what neither bar covers. A visitor's screens have no bars.
fn clear_part(tab: BrowserTab, height: Int) -> (F64, F64) {
  if not tab.is_visible(css(".shell > header")) { return (0.0, F64(height)) }
  (header, nav) = (tab.bounding_box(css(".shell > header")), tab.bounding_box(css(".shell nav")))
  bottom = header.y + header.height
  (bottom, if nav.y > bottom { nav.y } else { F64(height) })
}

// Scrolls until the target is as low as it can be in sight, which leaves no room for a message.
fn lower(tab: BrowserTab, target: Str, height: Int) {
  box = tab.bounding_box(target)
  tab.scroll_by(css("body"), 0.0, box.y + box.height + 2.0 - clear_part(tab, height).1)
}

fn expect_in_sight(tab: BrowserTab, target: Str, height: Int) {
  (top, bottom) = clear_part(tab, height)
  for box in tab.bounding_boxes(target) { expect top <= box.y and box.y + box.height <= bottom }
}

fn tap_save_above_the_bar(tab: BrowserTab) {
  tab.resize(390, phone_height)
  lower(tab, "Save draft", phone_height)
  tab.tap("Save draft")
}

test "on a phone, the reason for refusing two points with one name comes into sight"
    with scenarios, test_tabs {
  play(() => {
    (tab, _) = two_editors()
    tab.type("Name of point 2", "P1")
    tap_save_above_the_bar(tab)
    reason = "Give each point a different name, so that trainees can tell them apart."
    expect_in_sight(tab, css(".form-error", text: reason), phone_height)
  })
}

test "on a phone, all of the refusal of a clashing edit comes into sight, at each press"
    with scenarios, test_tabs {
  play(() => {
    (mine, theirs) = two_editors()
    mine.type("Minutes at point 1", "5")
    theirs.type("Minutes at point 1", "6")
    if each(false, true) { theirs.type("Title", "Mill Road") }  // which is marked at the page's top
    save_and_share(theirs)
    for _ in 0..2 {
      tap_save_above_the_bar(mine)
      for words in ["That wasn't saved", "This changed to “6”"] {
        expect_in_sight(mine, css("[role=alert]", showing: words), phone_height)
      }

      for answer in ["Keep mine", "Use theirs"] { expect_in_sight(mine, answer, phone_height) }
      wait(1s)
    }
  })
}

// Each form, with entries that it refuses.
table Refusal     | address: Str       | button: Str {
  new_exercise    | "/new"             | "Save draft"
  copy_exercise   | "/copy"            | "Save draft"
  edit_exercise   | "/edit"            | "Save draft"
  bad_minutes     | "/edit"            | "Save draft"
  invitation      | "/people"          | "Invite"
  new_password    | "/account"         | "Change password"
  sign_in         | "/"                | "Sign in"
  join            | "/"                | "Join"
  reset_link      | "/forgot-password" | "Send a link"
  choose_password | "/reset#nonsense"  | "Set password"
}

table entries(refusal: Refusal) -> List<(Text, Text)> {
  :new_exercise                    => [("Title", "No points")]
  :copy_exercise or :edit_exercise => [("Name of point 2", "P1")]
  :bad_minutes                     => [("Minutes at point 5", "0")]
  :invitation                      => [("Their name", "Twin"), ("Their email", "admin@example.com")]
  :new_password                    => [("Current password", "wrong"), ("New password", "another-password")]
  :sign_in                         => [("Email", "admin@example.com"), ("Password", "wrong")]
  :join                            => [("Email", "ann@example.com"), ("Password", "a-password"), ("Name", " ")]
  :reset_link                      => [("Email", "nonsense")]
  :choose_password                 => [("Password", "a-password")]
}

fn open_form(refusal: Refusal) -> BrowserTab {
  match refusal {
    :new_exercise | :invitation | :new_password => signed_in("admin").open_tab(refusal.address)
    :copy_exercise | :edit_exercise | :bad_minutes => {
      ines = signed_in("admin")
      ines.open_tab("/exercises/{ines.send(Server.authoring.create(mill_lane()))}{refusal.address}")
    }
    :sign_in | :join | :reset_link | :choose_password => open_tab(refusal.address)
  }
}

test "every form's refusal comes into sight, whether it's sent by its button or by Enter"
    with scenarios, test_tabs {
  set_time_limit(2m)
  play(() => {
    refusal = Refusal.all[each(0..Refusal.all.size)]
    tab = open_form(refusal)
    if refusal == :join { tab.click("Create an account") }
    typed = entries(refusal)
    for (field, text) in typed { tab.type(field, text) }

    // A phone, one with its keyboard up, and one on its side.
    for (width, height) in [(390, phone_height), (390, 400), (844, 390)] {
      tab.resize(width, height)
      lower(tab, refusal.button, height)
      tab.tap(refusal.button)
      expect_in_sight(tab, css(".form-error, .field-error"), height)
      wait(1m)

      (field, _) = typed[typed.size - 1]
      tab.focus(field)
      lower(tab, field, height)
      tab.press("enter")
      expect_in_sight(tab, css(".form-error, .field-error"), height)
      wait(1m)
    }
  })
}
