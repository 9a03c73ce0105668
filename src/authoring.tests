import test_tabs { BrowserTab, TabStorageArea, css, role }
import server/scenarios { TestClient, becomes_true, kill, start, wait }
import ../share/line { points_costing }
import ./exercises
import ./main { play, play_on }
import ./helpers/editor {
  Change, copy_in_editor, editor, make_changes, save_and_share, two_editors, while_away,
}
import ./helpers/lines { as_it_is, line_named, mill_lane, opened }
import ./helpers/screens { losses_shown, table_rows }
import ./helpers/searches { work }
import ./helpers/users { invited, joined, sign_in_by_form, signed_in }

test "a trainee sees an exercise from when it's opened until it's deleted" with scenarios {
  play(() => {
    (ines, ann) = (signed_in("admin"), joined("ann"))
    id = ines.send(Server.authoring.create(mill_lane()))
    expect ann.send(Server.exercises.list()).is_empty()
    expect ines.send(Server.authoring.close(id)) fails e
      and e.message.contains("hasn't been opened")
    ines.send(Server.authoring.open(as_it_is(ines, id)))
    expect ann.send(Server.exercises.list()).map(it => it.stage) == [:open]
    ines.send(Server.authoring.delete(as_it_is(ines, id)))
    expect ann.send(Server.exercises.list()).is_empty()
  })
}

test "an opened exercise can't be edited, and a closed one can't be reopened" with scenarios {
  play(() => {
    ines = signed_in("admin")
    id = opened(ines, mill_lane())
    moving = Server.authoring.update(id, Edit.of(mill_lane(), mill_lane(broken: 0)))
    expect ines.send(moving) fails e and e.message.contains("can't be changed")
    ines.send(Server.authoring.close(id))
    expect ines.send(Server.authoring.open(as_it_is(ines, id))) fails e
      and e.message.contains("already been opened")
  })
}

test "a draft that a colleague has changed isn't opened, deleted or overwritten unseen"
    with scenarios {
  play(() => {
    (ines, (omar, _)) = (signed_in("admin"), invited("omar", :instructor))
    id = ines.send(Server.authoring.create(mill_lane()))
    seen = as_it_is(ines, id)
    _ = omar.send(Server.authoring.update(id, Edit.of(mill_lane(), mill_lane(broken: 0))))
    late_edit = Server.authoring.update(id, Edit.of(mill_lane(), mill_lane(broken: 5)))
    expect ines.send(late_edit) fails e and e.code == "changed_elsewhere"
    expect ines.send(Server.authoring.open(seen)) fails e and e.code == "changed_elsewhere"
    expect ines.send(Server.authoring.delete(seen)) fails e and e.code == "changed_elsewhere"
  })
}

test "a line needs its break on it, and points that can be told apart" {
  check_design(mill_lane(broken: each(0, 5)))
  expect check_design(mill_lane(broken: 6)) fails e and e.message.contains("Hide the break")

  var twins = mill_lane()
  twins.points[1].name = "p1"
  expect check_design(twins) fails e and e.message.contains("a different name")
  twins.points[1].id = 0
  expect check_design(twins) fails e and e.message.contains("twice")
}

test "two points can't differ by just their spacing, or by something invisible" {
  twin: Text = each("Pole  7", "Pole\t7", "Pole\u{a0}7", "Pole\u{200b} 7", "\u{200b}Pole 7")
  expect check_design(line_named(["Pole 7", twin])) fails e
    and e.message.contains("a different name")
  check_design(line_named(["Pole 7", "Pole7", "Pole 17", "P0le 7", "Pôle 7", "Pole \u{ff17}"]))
}

// What a trainee can read in a name. No two words look the same, and each has several spellings.
type Word = pole | seven | seventeen | cafe | accented_cafe
type Words = List<Word> where 1 <= it.size <= 2

table spellings(word: Word) -> List<Text> {
  :pole          => ["Pole", "POLE", "Po\u{ad}le"]
  :seven         => ["7", "7\u{fe0e}"]
  :seventeen     => ["17", "1\u{200b}7", "1\u{feff}7"]
  :cafe          => ["cafe", "Ca\u{2060}fe"]
  :accented_cafe => ["café", "CAFE\u{301}", "cafe\u{200d}\u{301}"]
}

const spaces: List<Text> = [" ", "\t", "\n", "\u{a0}", "\u{2003}", "\u{202f}", "\u{3000}"]

const invisibles: List<Text> = [
  "",
  "\u{ad}",
  "\u{200b}",
  "\u{200c}",
  "\u{200d}",
  "\u{200e}",
  "\u{2060}",
  "\u{feff}",
]

// Returns one of the ways to type a name that reads as these words.
fn typed(words: [Word]) -> Text {
  var name = one_of(spaces + invisibles)
  for i, word in words {
    if i > 0 {
      name += one_of(spaces) + one_of(invisibles) + one_of(spaces + invisibles)
    }

    name += one_of(spellings(word)) + one_of(spaces + invisibles)
  }

  name
}

fn one_of(texts: [Text]) -> Text { texts[Random.below(texts.size)] }

type Names = List<Words> where 2 <= it.size <= 6

test "a line is refused just when two names read the same, however they're typed" (names: Names) {
  design = line_named(names.map(words => typed(words)))
  if Set.of(names).size == names.size {
    check_design(design)
  } else {
    expect check_design(design) fails e and e.message.contains("a different name")
  }
}

test "a trainee can't read a design, or make any change to an exercise" with scenarios {
  play(() => {
    (ines, ann) = (signed_in("admin"), joined("ann"))
    id = opened(ines, mill_lane())
    seen = as_it_is(ines, id)
    replies = [
      ann.post_call(Server.authoring.one(id)),
      ann.post_call(Server.authoring.known_from(id)),
      ann.post_call(Server.authoring.create(mill_lane())),
      ann.post_call(Server.authoring.update(id, Edit.of(mill_lane(), mill_lane()))),
      ann.post_call(Server.authoring.open(seen)),
      ann.post_call(Server.authoring.close(id)),
      ann.post_call(Server.authoring.delete(seen)),
    ]
    expect replies.all(reply => reply.status() == 403)
  })
}

// ## Through the page

test "an instructor lays out a line, hides the break, opens it and closes it"
    with scenarios, test_tabs {
  play(() => {
    tab = signed_in("admin").open_tab("/new")
    tab.type("Title", "Mill Lane")
    tab.click("Save draft")
    expect tab.screen().contains("A line has 1 to 20 test points.")
    for i, name in ["Corner", "Gate"] {
      tab.click("Add a point")
      tab.type("Name of point {i + 1}", name)
      tab.type("Minutes at point {i + 1}", "{i * 7}")
    }

    tab.click("Save draft")
    expect tab.is_visible("Enter 1 to 480 minutes.")
    tab.type("Minutes at point 1", "15")
    tab.click("Save draft")
    expect tab.address() == "/new" and tab.is_visible("This is required.")  // There's no break yet.

    tab.click("Stretch B")
    tab.click("Save draft")
    expect tab.is_visible("The break is in stretch B, between Corner and Gate.")
    expect tab.texts(css(".detail")) == ["15 min", "7 min"]
    expect tab.is_visible("Ranked by minutes spent")

    tab.click("Open to trainees")
    tab.click("Open it")
    expect tab.texts(css("h1")) == ["Mill Lane Open"] and not tab.is_visible("Edit")
    tab.click("Close exercise")
    tab.click("Close it")
    expect tab.texts(css("h1")) == ["Mill Lane Closed"]
  })
}

test "a template's points can be put in another order" with scenarios, test_tabs {
  play(() => {
    tab = signed_in("admin").open_tab("/new")
    tab.click("Start from Short drop")
    tab.click("Move Street cabinet")
    tab.press("down")
    tab.press("enter")
    expect tab.texts(css(".stop b"))
      == ["Exchange", "Corner pole", "Street cabinet", "Garden pedestal", "House"]
    expect tab.value("Minutes at point 1") == "25"
  })
}

test "removing a point leaves the break where it was" with scenarios, test_tabs {
  play(() => {
    ines = signed_in("admin")
    tab = ines.open_tab("/exercises/{ines.send(Server.authoring.create(mill_lane()))}/edit")
    (number, place) =
      each((1, "C, between P3 and P4"), (3, "C, between P2 and P4"), (4, "D, between P3 and P5"))
    tab.click("Remove point {number}")
    tab.click("Save draft")
    expect tab.is_visible("The break is in stretch {place}.")
  })
}

test "a copy is a draft of its own, which can be changed and deleted" with scenarios, test_tabs {
  play(() => {
    ines = signed_in("admin")
    id = opened(ines, mill_lane())
    tab = ines.open_tab("/exercises/{id}")
    tab.click("Make a copy")
    tab.click("Stretch A")
    tab.click("Save draft")
    expect tab.texts(css("h1")) == ["Mill Lane Draft"]
    expect as_it_is(ines, id).value.design == mill_lane()
    tab.click("Delete")
    tab.click("Delete it")
    expect tab.address() == "/" and ines.send(Server.exercises.list()).map(it => it.id) == [id]
  })
}

// ## A break that trainees may already know

test "a copy that keeps its break is opened after a warning" with scenarios, test_tabs {
  play(() => {
    ines = signed_in("admin")
    id = opened(ines, mill_lane())
    ines.send(Server.authoring.close(id))
    tab = copy_in_editor(ines, id)
    tab.type("Title", "Second try")
    tab.type("Minutes at point 1", "6")
    tab.click("Save draft")
    tab.click("Open to trainees")
    expect tab.has_text(css("dialog"), "Trainees may already know this break from Mill Lane.")
    tab.click("Open it")
    expect tab.texts(css("h1")) == ["Second try Open"]
  })
}

test "a moved break gets no warning, until a draft that shares it is opened"
    with scenarios, test_tabs {
  play(() => {
    ines = signed_in("admin")
    third = ines.send(Server.authoring.create(Design { ..mill_lane(broken: 1), title: "Third" }))
    tab = copy_in_editor(ines, opened(ines, mill_lane()))
    for button in ["Stretch B", "Save draft", "Open to trainees"] { tab.click(button) }
    expect tab.is_visible(
      "After that, its line, its costs, its break and its ranking can't be changed."
    )
    expect not tab.screen().contains("may already know")
    tab.click("Cancel")
    ines.send(Server.authoring.open(as_it_is(ines, third)))
    tab.click("Open to trainees")
    expect tab.has_text(css("dialog"), "Trainees may already know this break from Third.")
  })
}

test "a break that a colleague moves back while the question is up isn't opened unwarned"
    with scenarios, test_tabs {
  play(() => {
    (ines, (omar, _)) = (signed_in("admin"), invited("omar", :instructor))
    _ = opened(ines, mill_lane())
    id = ines.send(Server.authoring.create(mill_lane(broken: 1)))
    tab = ines.open_tab("/exercises/{id}")
    tab.click("Open to trainees")
    _ = omar.send(Server.authoring.update(id, Edit.of(mill_lane(broken: 1), mill_lane())))
    wait(5s)
    tab.click("Open it")
    expect as_it_is(ines, id).value.stage == :draft
  })
}

test "a known break goes by the names, their order and the stretch, and nothing else"
    with scenarios {
  play(() => {
    ines = signed_in("admin")
    _ = opened(ines, line_named(["Pole 7", "Gate", "Barn"]))
    _ = opened(ines, Design { ..mill_lane(broken: 1), title: "Elsewhere" })

    var disguised = Design {
      ..line_named([" POLE\u{a0} 7", "Ga\u{ad}te", "barn"]),
      title: "New",
      report: "",
    }

    disguised.points[2] = Point { id: 99, name: "barn", kind: :manhole, minutes: 480 }
    cases: List<(Design, Text?)> = [
      (disguised, "Mill Lane"),
      (Design { ..disguised, ranking: :method }, "Mill Lane"),
      (Design { ..disguised, broken: 2 }, none),
      (line_named(["Pole 7", "Barn", "Gate"]), none),
      (line_named(["Pole 7", "Gate"]), none),
      (line_named(["Pole 7", "Gate", "Barn", "Shed"]), none),
      (line_named(["Pole", "7 Gate", "Barn"]), none),
    ]
    for (design, title) in cases {
      id = ines.send(Server.authoring.create(design))
      expect ines.send(Server.authoring.known_from(id)) == title
    }
  })
}

// ## The ranking

test "a draft's ranking is fixed once it's opened, and its copy starts with it"
    with scenarios, test_tabs {
  set_time_limit(2m)
  play(() => {
    ines = signed_in("admin")
    id = ines.send(Server.authoring.create(mill_lane()))
    office = ines.open_tab("/exercises/{id}/edit")
    office.type("Ranked by", "Method")
    for button in ["Save draft", "Open to trainees", "Open it"] { office.click(button) }
    expect office.is_visible("Ranked by method")
    office.close()

    going_back = Server.authoring.update(id, Edit.of(mill_lane(ranking: :method), mill_lane()))
    expect ines.send(going_back) fails e and e.message.contains("can't be changed")
    kill()
    start([])
    expect as_it_is(ines, id).value.design.ranking == :method

    tab = copy_in_editor(ines, id)
    expect tab.value("Ranked by") == "method"
    tab.type("Ranked by", "Minutes spent")
    tab.click("Save draft")
    expect tab.is_visible("Ranked by minutes spent")
    tab.click("Open to trainees")
    expect tab.has_text(css("dialog"), "Trainees may already know this break from Mill Lane.")
  })
}

test "a draft whose ranking a colleague has changed isn't opened unseen" with scenarios {
  play(() => {
    (ines, (omar, _)) = (signed_in("admin"), invited("omar", :instructor))
    id = ines.send(Server.authoring.create(mill_lane()))
    seen = as_it_is(ines, id)
    _ = omar.send(Server.authoring.update(id, Edit.of(mill_lane(), mill_lane(ranking: :method))))
    expect ines.send(Server.authoring.open(seen)) fails e and e.code == "changed_elsewhere"
  })
}

test "a trainee sees the ranking as they work, and in their review" with scenarios, test_tabs {
  set_time_limit(2m)
  play(() => {
    (ranking, said) = each((Ranking.minutes_spent, "minutes spent"), (Ranking.method, "method"))
    (id, ann) = (opened(signed_in("admin"), mill_lane(ranking: ranking)), joined("ann"))
    tab = ann.open_tab("/exercises/{id}")
    expect tab.is_visible("Ranked by {said}")
    expect tab.screen().contains("Your choices count, and not your luck.") == (ranking == :method)
    expect tab.screen().contains("in as few minutes as you can") == (ranking == :minutes_spent)
    work(ann, id, [], named: 0)
    expect becomes_true(15s, () => tab.is_visible("Your review"))
      and tab.is_visible("Ranked by {said}")
  })
}

// ## Lines that an earlier release saved

// Each has its stage's name as its id.
fn add_old_lines(edit db: State) {
  Design { title, report, points, broken, .. } = line_named(["Pole 7", "Pole  7"])
  for stage in Stage.all {
    db.exercises.put(stage.name, Exercise { title, report, points, stage })
    db.breaks.put(stage.name, Private(stage.name, broken))
  }
}

test "an old line whose names look alike can be opened, worked and reviewed"
    with scenarios, test_tabs {
  play_on(add_old_lines, () => {
    (ines, ann) = (signed_in("admin"), joined("ann"))
    ines.send(Server.authoring.open(as_it_is(ines, "draft")))
    for id in ["draft", "open"] {
      work(ann, id, [0, 1], named: 1)
      expect ann.open_tab("/exercises/{id}").is_visible("Full credit")
      ines.send(Server.authoring.close(id))
    }
  })
}

test "an old line whose names look alike can be copied, by renaming one" with scenarios, test_tabs {
  play_on(add_old_lines, () => {
    ines = signed_in("admin")
    tab = ines.open_tab("/exercises/closed")
    tab.click("Make a copy")
    tab.click("Save draft")
    expect tab.screen().contains("Give each point a different name")
    tab.type("Name of point 2", "Pole 8")
    tab.click("Save draft")
    expect tab.texts(css("h1")) == ["Mill Lane Draft"]
    expect tab.is_visible("The break is in stretch B, between Pole 7 and Pole 8.")
    expect ines.send(Server.exercises.list()).size == 4
  })
}

test "an exercise that was saved with no ranking goes by minutes spent, and shows losses"
    with scenarios, test_tabs {
  play_on(
    db => {
      db.exercises.put("old", Exercise {
        title: "Mill Lane",
        report: "",
        points: mill_lane().points,
        stage: :open,
      })

      db.breaks.put("old", Private("old", Size(3)))
    },
    () => {
      (ann, bob) = (joined("ann"), joined("bob"))
      work(ann, "old", [3, 1, 2], named: 3)
      work(bob, "old", [3, 2], named: 3)
      office = signed_in("admin").open_tab("/exercises/old")
      expect office.is_visible("Ranked by minutes spent")
      expect table_rows(office, within: "#comparison") == [
        "bob bob@example.com | 1 | Full credit | 2 | 0 min | 34 min | 13.0 min",
        "ann ann@example.com | 2 | Full credit | 3 | 0 min | 42 min | 0.0 min",
      ]
      expect losses_shown(bob.open_tab("/exercises/old"))
        == ["Best choice", "Lost 13.0 min: P2 was best"]
    },
  )
}

// ## Work that hasn't been saved

test "a line that's being laid out lasts through a reload" with scenarios, test_tabs {
  play(() => {
    tab = signed_in("admin").open_tab("/new")
    tab.type("Title", "Mill Lane")
    tab.click("Add a point")
    tab.type("Name of point 1", "Corner")
    tab.type("Minutes at point 1", "17")
    tab.click("Stretch B")
    tab.reload()
    expect tab.texts(css(".stop b")) == ["Exchange", "Corner", "House"]
    tab.click("Save draft")
    expect tab.is_visible("The break is in stretch B, between Corner and the house.")
  })
}

fn form_contents(tab: BrowserTab) -> List<Text> {
  var contents = tab.texts(css(".broken .tag")) + [tab.value("Title"), tab.value("Ranked by")]
  for number in 1..=tab.count(css(".point")) {
    for part in ["Name of", "Kind of", "Minutes at"] {
      contents.push(tab.value("{part} point {number}"))
    }
  }

  contents
}

type Leaving = reload | link_and_back | close_tab

test "every kind of edit is still there after every way of leaving the editor"
    with scenarios, test_tabs {
  set_time_limit(5m)

  // Each kind of control, with what's typed in it, or none if it's pressed.
  controls: List<(Text, Text?)> = [
    ("Title", "Mill Road"),
    ("Add a point", none),
    ("Remove point 1", none),
    ("Kind of point 1", "Manhole"),
    ("Minutes at point 1", "99"),
    ("Stretch A", none),
    ("Ranked by", "Method"),
  ]
  play(() => {
    ines = signed_in("admin")
    var tab = editor(ines, each(true, false))
    (control, entry) = controls[each(0..controls.size)]
    if entry is some(text) { tab.type(control, text) } else { tab.click(control) }
    (address, contents) = (tab.address(), form_contents(tab))
    match Leaving.all[each(0..Leaving.all.size)] {
      :reload => tab.reload()
      :link_and_back => {
        tab.click("Standings")
        tab.back()
      }
      :close_tab => {
        tab.close()
        tab = ines.open_tab(address)
      }
    }

    expect form_contents(tab) == contents
  })
}

test "saving, canceling or signing out leaves no break on the device" with scenarios, test_tabs {
  set_time_limit(2m)
  play(() => {
    tab = editor(signed_in("admin"), each(true, false))
    tab.click("Stretch A")
    wait(5s)
    expect not tab.stored_keys(:unsent).is_empty()
    ending = each("Save draft", "Cancel", "Account")
    tab.click(ending)
    if ending == "Account" {
      tab.click("Sign out")
      sign_in_by_form(tab, "admin", "a-password")  // A tab only lists its own account's keys.
    }

    wait(5s)
    expect tab.stored_keys(:unsent).is_empty()
  })
}

test "what was typed can still be read after a colleague deletes the draft"
    with scenarios, test_tabs {
  play(() => {
    ines = signed_in("admin")
    id = ines.send(Server.authoring.create(mill_lane()))
    tab = invited("omar", :instructor).0.open_tab("/exercises/{id}/edit")
    tab.type("Name of point 1", "Corner")
    ines.send(Server.authoring.delete(as_it_is(ines, id)))
    wait(5s)
    expect tab.screen().contains("may have been deleted") and tab.screen().contains("Corner")
  })
}

// ## Two instructors in the editor at once

test "a line that two instructors have made too long is still drawn" with scenarios, test_tabs {
  set_time_limit(2m)
  play(() => {
    (mine, theirs) = two_editors()
    for tab in [mine, theirs] { make_changes(tab, List.filled(11, Change.add)) }
    save_and_share(theirs)
    expect mine.is_visible("27 of 20 points") and mine.texts(css(".tag"))[25..] == ["Z", "AA", "AB"]
  })
}

test "the editor asks for the break again if a colleague removes its stretch"
    with scenarios, test_tabs {
  play(() => {
    (mine, theirs) = two_editors()
    mine.click("Stretch F")
    theirs.click("Remove point 5")
    save_and_share(theirs)
    expect mine.texts(css("hgroup [role=status]"))
      == ["Choose a stretch's letter to hide the break there."]
  })
}

test "however two instructors reshape a line, the editor says just what it draws"
    with scenarios, test_tabs {
  set_time_limit(5m)

  // The longest line, the shortest, one without its last point, and one with its break at the
  // house.
  shapes: List<List<Change>> = [
    List.filled(15, Change.add),
    List.filled(4, Change.remove(0)),
    [:remove(4)],
    [:move_break(5)],
  ]
  play(() => {
    (mine, theirs) = two_editors()
    for tab in [mine, theirs] { make_changes(tab, shapes[each(0..shapes.size)]) }
    save_and_share(theirs)

    // Between them they may have removed every point.
    if mine.count(css(".point")) == 0 {
      expect mine.is_visible("Start from Short drop") and not mine.is_visible("The line")
      return
    }

    expect Set.of(mine.texts(css(".tag"))).size == mine.count(css(".point")) + 1
    said = mine.texts(css("hgroup [role=status]"))[0]
    match mine.texts(css(".broken .tag")).first() {
      some(drawn) => expect said.starts_with("It's hidden in stretch {drawn},")
      none => expect said.starts_with("Choose a stretch's letter")
    }
  })
}

// ## Where the break goes when two instructors' edits meet

fn is_stopped(tab: BrowserTab) -> Bool { tab.screen().contains("has changed since you opened it") }

fn point_names(tab: BrowserTab) -> Text {
  tab.texts(css(".stop b")).filter(name => name != "Exchange" and name != "House").join(" ")
}

// Returns where the editor or the draft's own screen says that the break is, as in "C, between P2
// and P3."
fn break_shown(tab: BrowserTab) -> Text? {
  said =
    tab.texts(css("main hgroup p")).filter_map(text => text.cut_text(" in stretch ").1.map(Text))
  said.first().map(it => copy it)
}

test "Use theirs brings a point back, and leaves the break where both had it"
    with scenarios, test_tabs {
  set_time_limit(2m)
  play(() => {
    (mine, theirs) = two_editors()
    number = each(2, 3, 4)
    mine.click("Remove point {number}")
    theirs.type("Minutes at point {number}", "9")
    save_and_share(theirs)
    for button in ["Save draft", "Use theirs", "Save draft"] { mine.click(button) }
    expect mine.is_visible("The break is in stretch D, between P3 and P4.")
    expect point_names(mine) == "P1 P2 P3 P4 P5"
    expect mine.texts(css(".detail"))[number - 1] == "9 min"
    if number == 2 {
      expect mine.screen().contains("Par for this break is 47 min.")
    }
  })
}

test "Keep mine leaves a point out, and the break where both had it" with scenarios, test_tabs {
  play(() => {
    (mine, theirs) = two_editors()
    mine.click("Remove point 2")
    theirs.type("Minutes at point 2", "9")
    save_and_share(theirs)
    for button in ["Save draft", "Keep mine", "Save draft"] { mine.click(button) }
    expect mine.is_visible("The break is in stretch C, between P3 and P4.")
    expect point_names(mine) == "P1 P3 P4 P5"
  })
}

test "a save that would move a colleague's break is stopped once, even if the editor was left"
    with scenarios, test_tabs {
  set_time_limit(2m)
  play(() => {
    (mine, theirs) = two_editors()
    mine.click("Remove point 4")
    theirs.click("Stretch E")
    if each(true, false) {
      while_away(mine, () => save_and_share(theirs))
    } else {
      save_and_share(theirs)
    }

    mine.click("Save draft")
    expect is_stopped(mine)
    theirs.reload()
    expect point_names(theirs) == "P1 P2 P3 P4 P5"
    expect theirs.is_visible("The break is in stretch E, between P4 and P5.")

    expect mine.has_text(role(:alert), "The break will be in stretch D, between P3 and P5.")
    mine.click("Save draft")
    expect mine.is_visible("The break is in stretch D, between P3 and P5.")
    expect point_names(mine) == "P1 P2 P3 P5"
  })
}

test "a colleague's new title doesn't stop an edit that was left" with scenarios, test_tabs {
  play(() => {
    (mine, theirs) = two_editors()
    mine.click("Remove point 2")
    theirs.type("Title", "Mill Road")
    while_away(mine, () => save_and_share(theirs))
    mine.click("Save draft")
    expect mine.texts(css("h1")) == ["Mill Road Draft"] and point_names(mine) == "P1 P3 P4 P5"
    expect mine.is_visible("The break is in stretch C, between P3 and P4.")
  })
}

test "a stop that's due still comes after more changes to the line, or a refused field"
    with scenarios, test_tabs {
  set_time_limit(2m)
  play(() => {
    (mine, theirs) = two_editors()
    mine.click("Remove point 4")
    theirs.click("Stretch E")
    while_away(mine, () => save_and_share(theirs))
    if each(true, false) {
      mine.click("Remove point 1")
    } else {
      mine.type("Minutes at point 1", "0")
      mine.click("Save draft")
      mine.type("Minutes at point 1", "4")
    }

    mine.click("Save draft")
    expect is_stopped(mine)
    mine.click("Save draft")
    expect mine.is_visible("Open to trainees") and place_shown(mine) == "between P3 and P5."
  })
}

test "a save that a colleague's overtakes is stopped just once" with scenarios, test_tabs {
  play(() => {
    (mine, theirs) = two_editors()
    mine.click("Remove point 4")
    theirs.click("Stretch E")
    mine.set_network(:late_request(1s))
    mine.click("Save draft")
    save_and_share(theirs)
    expect mine.has_text(role(:alert), "The break will be in stretch D, between P3 and P5.")
    mine.click("Save draft")
    expect mine.is_visible("The break is in stretch D, between P3 and P5.")
  })
}

test "a colleague's break isn't carried over to a template's points unseen"
    with scenarios, test_tabs {
  play(() => {
    (mine, theirs) = two_editors()
    for _ in 0..5 { mine.click("Remove point 1") }
    for button in ["Start from Town street", "Stretch D"] { mine.click(button) }
    theirs.click("Stretch B")
    while_away(mine, () => save_and_share(theirs))
    mine.click("Save draft")
    expect is_stopped(mine)
  })
}

type Changes = List<Change> where 1 <= it.size <= 2

// Like `break_shown`, without the letter.
fn place_shown(tab: BrowserTab) -> Text? { break_shown(tab).map(it => Text(it["A, ".size..])) }

// Whether the line that's drawn has a stretch such as "between P2 and P3."
fn has_place(tab: BrowserTab, place: Str) -> Bool {
  names = ["the exchange"] + point_names(tab).words().list().map(Text) + ["the house"]
  any i in 1..names.size { place == "between {names[i - 1]} and {names[i]}." }
}

fn answer_questions(tab: BrowserTab, answer: Str) {
  button = css("[role=alert]:last-child button", text: answer)
  while tab.is_visible(button) { tab.click(button) }
}

// Ines and Omar each change Mill Lane. He saves, and then she does what it takes to.
// Returns where the break ends up.
fn meet(hers: [Change], his: [Change], is_left: Bool, keeps_mine: Bool) -> Text? {
  (mine, theirs) = two_editors()
  make_changes(mine, hers, mark: 50)
  make_changes(theirs, his, mark: 60)
  (her_place, his_place) = (place_shown(mine), place_shown(theirs))
  if is_left { while_away(mine, () => save_and_share(theirs)) } else { save_and_share(theirs) }

  var allowed: List<Text?> = [her_place, his_place]
  for _ in 0..4 {
    drawn = place_shown(mine)
    mine.click("Save draft")
    if mine.is_visible("Open to trainees") {
      saved = place_shown(mine)
      expect saved == drawn and allowed.has(saved)
      if her_place == his_place and his_place is some(place) and has_place(mine, place) {
        expect saved == place
      }

      return saved
    }

    expect is_stopped(mine) or place_shown(mine) is none
    if place_shown(mine) is none { mine.click("Stretch A") }
    allowed.push(place_shown(mine))
    answer_questions(mine, if keeps_mine { "Keep mine" } else { "Use theirs" })
  }

  panic("her save is never let through")
}

test "a break is only saved where an instructor put it, or where a stopped save has shown it" (
  hers: Changes,
  his: Changes,
  is_left: Bool,
  keeps_mine: Bool,
) with scenarios, test_tabs {
  set_time_limit(10m)
  play(() => { _ = meet(hers, his, is_left, keeps_mine) })
}

test "the break goes by whoever moved it, and stays between the same points"
    with scenarios, test_tabs {
  set_time_limit(5m)
  cases: List<(Changes, Changes, Bool, Text)> = [
    ([:remove(0)], [:remove(1)], true, "P3 and P4"),
    ([:remove(2)], [:remove(3)], true, "P2 and P5"),
    ([:remove(1)], [:move_break(4)], true, "P3 and P4"),
    ([:remove(1)], [:move_break(4)], false, "P4 and P5"),
    ([:remove(0)], [:move_break(1)], false, "the exchange and P2"),
    ([:remove(0)], [:move_break(2)], true, "P2 and P3"),
    ([:remove(3)], [:move_break(0)], true, "the exchange and P1"),
    ([:move_break(0)], [:remove(3)], false, "the exchange and P1"),
    ([:move_break(4)], [:remove(0)], true, "P4 and P5"),
    ([:move_break(4)], [:remove(0)], false, "P3 and P4"),
    ([:move_break(2)], [:remove(0)], true, "P2 and P3"),
    ([:remove(1), :move_break(3)], [:remove(0)], true, "P4 and P5"),
    ([:move_break(5)], [:add], true, "P5 and N60"),
  ]
  play(() => {
    (hers, his, keeps_mine, place) = cases[each(0..cases.size)]
    expect meet(hers, his, true, keeps_mine) == "between {place}."
  })
}

// ## What's left on the device

// All that the browser has stored, in every area.
fn on_device(tab: BrowserTab) -> Text {
  var stored = ""
  for area in TabStorageArea.all {
    for key in tab.stored_keys(area) { stored += tab.stored(area, key) else "" }
  }

  stored
}

test "saving or canceling erases edits that couldn't be put back, but not another draft's"
    with scenarios, test_tabs {
  set_time_limit(2m)
  play(() => {
    (mine, theirs) = two_editors()
    (address, other_id) =
      (mine.address(), signed_in("admin").send(Server.authoring.create(mill_lane())))
    mine.visit("/exercises/{other_id}/edit")
    mine.type("Title", "Back Lane")
    mine.visit(address)
    mine.click("Stretch A")
    mine.type("Minutes at point 1", "99")
    theirs.click("Remove point 1")
    mine.click("Exercises")
    save_and_share(theirs)
    for button in [css(`a[href="` + address.replace("/edit", "") + `"]`), "Edit"] {
      mine.click(button)
    }

    expect mine.is_visible("These couldn't be put back:")

    for button in each(["Cancel"][..], ["Stretch A", "Save draft"][..]) { mine.click(button) }
    wait(5s)
    expect not on_device(mine).contains("It's hidden") and mine.stored_keys(:unsent).size == 1
    mine.visit(address)
    expect not mine.screen().contains("couldn't be put back")
    mine.visit("/exercises/{other_id}/edit")
    expect mine.value("Title") == "Back Lane"
  })
}

// How an editor comes to have an unsaved edit besides the one in its form.
type Stray = from_closed_tab | in_open_tab | outdated

test "no editor leaves anything that was typed in it on the device, once it's saved or canceled"
    with scenarios, test_tabs {
  set_time_limit(10m)
  play(() => {
    ines = signed_in("admin")
    id = ines.send(Server.authoring.create(mill_lane()))
    address = each("/new", "/exercises/{id}/copy", "/exercises/{id}/edit")
    (tab, other) = (ines.open_tab(address), ines.open_tab(address))
    for (typist, text) in [(other, "Earlier"), (tab, "Secret")] {
      if address == "/new" { typist.click("Start from Short drop") }
      typist.type("Title", text)
      typist.type("Name of point 1", "{text} pole")
      typist.click("Stretch A")
    }

    stray = Stray.all[each(0..Stray.all.size)]
    match stray {
      :from_closed_tab => other.close()
      :in_open_tab => {}
      :outdated => {
        other.close()
        shorter = Design { ..mill_lane(), points: mill_lane().points[1..].list() }
        while_away(tab, () => {
          _ = ines.send(Server.authoring.update(id, Edit.of(mill_lane(), shorter)))
        })
      }
    }

    wait(5s)
    expect on_device(tab).contains("Secret")
    tab.click(each("Save draft", "Cancel"))
    wait(5s)
    expect tab.address() != address and not on_device(tab).contains("Secret")
    if stray == :in_open_tab {
      // That's another editor, which is still in use.
      expect other.value("Title") == "Earlier" and tab.stored_keys(:unsent).size == 1
      other.click("Cancel")
      wait(5s)
    }

    expect not on_device(tab).contains("Earlier") and tab.stored_keys(:unsent).is_empty()
  })
}
