// Where the break goes when two instructors' edits meet, and when a save is stopped to show that.
import test_tabs { BrowserTab, css, role }
import server/scenarios
import ./main { play }
import ./helpers/editor { Change, make_changes, save_and_share, two_editors, while_away }

// The form's own stop and the editor's both have to give these words, where `StoppedSave` draws
// them.
fn is_stopped(tab: BrowserTab) -> Bool {
  words = "That wasn't saved, because this has changed since you opened it. Please check it and try again."
  tab.texts(css(".own-reasons p")).any(it => it.starts_with(words))
}

fn point_names(tab: BrowserTab) -> Text {
  tab.texts(css(".stop b")).filter(name => name != "Exchange" and name != "House").join(" ")
}

// Returns where the editor or the draft's own screen says that the break is, as in "C, between P2
// and P3."
fn break_shown(tab: BrowserTab) -> Text? {
  said =
    tab.texts(css("main hgroup p")).filter_map(text => text.cut_text(" in stretch ").1.map(Text))
  said.first().map(it => copy it)
}

test "Use theirs brings a point back, and leaves the break where both had it"
    with scenarios, test_tabs {
  set_time_limit(2m)
  play(() => {
    (mine, theirs) = two_editors()
    number = each(2, 3, 4)
    mine.click("Remove point {number}")
    theirs.type("Minutes at point {number}", "9")
    save_and_share(theirs)
    for button in ["Save draft", "Use theirs", "Save draft"] { mine.click(button) }
    expect mine.is_visible("The break is in stretch D, between P3 and P4.")
    expect point_names(mine) == "P1 P2 P3 P4 P5"
    expect mine.texts(css(".detail"))[number - 1] == "9 min"
    if number == 2 {
      expect mine.screen().contains("Par for this break is 47 min.")
    }
  })
}

test "Keep mine leaves a point out, and the break where both had it" with scenarios, test_tabs {
  play(() => {
    (mine, theirs) = two_editors()
    mine.click("Remove point 2")
    theirs.type("Minutes at point 2", "9")
    save_and_share(theirs)
    for button in ["Save draft", "Keep mine", "Save draft"] { mine.click(button) }
    expect mine.is_visible("The break is in stretch C, between P3 and P4.")
    expect point_names(mine) == "P1 P3 P4 P5"
  })
}

test "a save that would move a colleague's break is stopped once, even if the editor was left"
    with scenarios, test_tabs {
  set_time_limit(2m)
  play(() => {
    (mine, theirs) = two_editors()
    mine.click("Remove point 4")
    theirs.click("Stretch E")
    if each(true, false) {
      while_away(mine, () => save_and_share(theirs))
    } else {
      save_and_share(theirs)
    }

    mine.click("Save draft")
    expect is_stopped(mine)
    theirs.reload()
    expect point_names(theirs) == "P1 P2 P3 P4 P5"
    expect theirs.is_visible("The break is in stretch E, between P4 and P5.")

    expect mine.has_text(role(:alert), "The break will be in stretch D, between P3 and P5.")
    mine.click("Save draft")
    expect mine.is_visible("The break is in stretch D, between P3 and P5.")
    expect point_names(mine) == "P1 P2 P3 P5"
  })
}

test "a colleague's new title doesn't stop an edit that was left" with scenarios, test_tabs {
  play(() => {
    (mine, theirs) = two_editors()
    mine.click("Remove point 2")
    theirs.type("Title", "Mill Road")
    while_away(mine, () => save_and_share(theirs))
    mine.click("Save draft")
    expect mine.texts(css("h1")) == ["Mill Road Draft"] and point_names(mine) == "P1 P3 P4 P5"
    expect mine.is_visible("The break is in stretch C, between P3 and P4.")
  })
}

test "a stop that's due still comes after more changes to the line, or a refused field"
    with scenarios, test_tabs {
  set_time_limit(2m)
  play(() => {
    (mine, theirs) = two_editors()
    mine.click("Remove point 4")
    theirs.click("Stretch E")
    while_away(mine, () => save_and_share(theirs))
    if each(true, false) {
      mine.click("Remove point 1")
    } else {
      mine.type("Minutes at point 1", "0")
      mine.click("Save draft")
      mine.type("Minutes at point 1", "4")
    }

    mine.click("Save draft")
    expect is_stopped(mine)
    mine.click("Save draft")
    expect mine.is_visible("Open to trainees") and place_shown(mine) == "between P3 and P5."
  })
}

test "a save that a colleague's overtakes is stopped just once" with scenarios, test_tabs {
  play(() => {
    (mine, theirs) = two_editors()
    mine.click("Remove point 4")
    theirs.click("Stretch E")
    mine.set_network(:late_request(1s))
    mine.click("Save draft")
    save_and_share(theirs)
    expect mine.has_text(role(:alert), "The break will be in stretch D, between P3 and P5.")
    mine.click("Save draft")
    expect mine.is_visible("The break is in stretch D, between P3 and P5.")
  })
}

test "a colleague's break isn't carried over to a template's points unseen"
    with scenarios, test_tabs {
  play(() => {
    (mine, theirs) = two_editors()
    for _ in 0..5 { mine.click("Remove point 1") }
    for button in ["Start from Town street", "Stretch D"] { mine.click(button) }
    theirs.click("Stretch B")
    while_away(mine, () => save_and_share(theirs))
    mine.click("Save draft")
    expect is_stopped(mine)
  })
}

type Changes = List<Change> where 1 <= it.size <= 2

// Like `break_shown`, without the letter.
fn place_shown(tab: BrowserTab) -> Text? { break_shown(tab).map(it => Text(it["A, ".size..])) }

// Whether the line that's drawn has a stretch such as "between P2 and P3."
fn has_place(tab: BrowserTab, place: Str) -> Bool {
  names = ["the exchange"] + point_names(tab).words().list().map(Text) + ["the house"]
  any i in 1..names.size { place == "between {names[i - 1]} and {names[i]}." }
}

fn answer_questions(tab: BrowserTab, answer: Str) {
  button = css("[role=alert]:last-child button", text: answer)
  while tab.is_visible(button) { tab.click(button) }
}

// Ines and Omar each change Mill Lane. He saves, and then she does what it takes to.
// Returns where the break ends up.
fn meet(hers: [Change], his: [Change], is_left: Bool, keeps_mine: Bool) -> Text? {
  (mine, theirs) = two_editors()
  make_changes(mine, hers, mark: 50)
  make_changes(theirs, his, mark: 60)
  (her_place, his_place) = (place_shown(mine), place_shown(theirs))
  if is_left { while_away(mine, () => save_and_share(theirs)) } else { save_and_share(theirs) }

  var allowed: List<Text?> = [her_place, his_place]
  for _ in 0..4 {
    drawn = place_shown(mine)
    mine.click("Save draft")
    if mine.is_visible("Open to trainees") {
      saved = place_shown(mine)
      expect saved == drawn and allowed.has(saved)
      if her_place == his_place and his_place is some(place) and has_place(mine, place) {
        expect saved == place
      }

      return saved
    }

    expect is_stopped(mine) or place_shown(mine) is none
    if place_shown(mine) is none { mine.click("Stretch A") }
    allowed.push(place_shown(mine))
    answer_questions(mine, if keeps_mine { "Keep mine" } else { "Use theirs" })
  }

  panic("her save is never let through")
}

test "a break is only saved where an instructor put it, or where a stopped save has shown it" (
  hers: Changes,
  his: Changes,
  is_left: Bool,
  keeps_mine: Bool,
) with scenarios, test_tabs {
  set_time_limit(10m)
  play(() => { _ = meet(hers, his, is_left, keeps_mine) })
}

test "the break goes by whoever moved it, and stays between the same points"
    with scenarios, test_tabs {
  set_time_limit(5m)
  cases: List<(Changes, Changes, Bool, Text)> = [
    ([:remove(0)], [:remove(1)], true, "P3 and P4"),
    ([:remove(2)], [:remove(3)], true, "P2 and P5"),
    ([:remove(1)], [:move_break(4)], true, "P3 and P4"),
    ([:remove(1)], [:move_break(4)], false, "P4 and P5"),
    ([:remove(0)], [:move_break(1)], false, "the exchange and P2"),
    ([:remove(0)], [:move_break(2)], true, "P2 and P3"),
    ([:remove(3)], [:move_break(0)], true, "the exchange and P1"),
    ([:move_break(0)], [:remove(3)], false, "the exchange and P1"),
    ([:move_break(4)], [:remove(0)], true, "P4 and P5"),
    ([:move_break(4)], [:remove(0)], false, "P3 and P4"),
    ([:move_break(2)], [:remove(0)], true, "P2 and P3"),
    ([:remove(1), :move_break(3)], [:remove(0)], true, "P4 and P5"),
    ([:move_break(5)], [:add], true, "P5 and N60"),
  ]
  play(() => {
    (hers, his, keeps_mine, place) = cases[each(0..cases.size)]
    expect meet(hers, his, true, keeps_mine) == "between {place}."
  })
}
