// The warning that trainees may already know a draft's break.
import calls { Edit }
import test_tabs { css }
import server/scenarios { wait }
import ../share/line { Point }
import ./authoring { Design }
import ./main { play }
import ./helpers/editor { copy_in_editor }
import ./helpers/lines { as_it_is, line_named, mill_lane, opened }
import ./helpers/users { invited, signed_in }

test "a copy that keeps its break is opened after a warning" with scenarios, test_tabs {
  play(() => {
    ines = signed_in("admin")
    id = opened(ines, mill_lane())
    ines.send(Server.authoring.close(id))
    tab = copy_in_editor(ines, id)
    tab.type("Title", "Second try")
    tab.type("Minutes at point 1", "6")
    tab.click("Save draft")
    tab.click("Open to trainees")
    expect tab.has_text(css("dialog"), "Trainees may already know this break from Mill Lane.")
    tab.click("Open it")
    expect tab.texts(css("h1")) == ["Second try Open"]
  })
}

test "a moved break gets no warning, until a draft that shares it is opened"
    with scenarios, test_tabs {
  play(() => {
    ines = signed_in("admin")
    third = ines.send(Server.authoring.create(Design { ..mill_lane(broken: 1), title: "Third" }))
    tab = copy_in_editor(ines, opened(ines, mill_lane()))
    for button in ["Stretch B", "Save draft", "Open to trainees"] { tab.click(button) }
    expect tab.is_visible(
      "After that, its line, its costs, its break and its ranking can't be changed."
    )
    expect not tab.screen().contains("may already know")
    tab.click("Cancel")
    ines.send(Server.authoring.open(as_it_is(ines, third)))
    tab.click("Open to trainees")
    expect tab.has_text(css("dialog"), "Trainees may already know this break from Third.")
  })
}

test "a break that a colleague moves back while the question is up isn't opened unwarned"
    with scenarios, test_tabs {
  play(() => {
    (ines, (omar, _)) = (signed_in("admin"), invited("omar", :instructor))
    _ = opened(ines, mill_lane())
    id = ines.send(Server.authoring.create(mill_lane(broken: 1)))
    tab = ines.open_tab("/exercises/{id}")
    tab.click("Open to trainees")
    _ = omar.send(Server.authoring.update(id, Edit.of(mill_lane(broken: 1), mill_lane())))
    wait(5s)
    tab.click("Open it")
    expect as_it_is(ines, id).value.stage == :draft
  })
}

test "a known break goes by the names, their order and the stretch, and nothing else"
    with scenarios {
  play(() => {
    ines = signed_in("admin")
    _ = opened(ines, line_named(["Pole 7", "Gate", "Barn"]))
    _ = opened(ines, Design { ..mill_lane(broken: 1), title: "Elsewhere" })

    var disguised = Design {
      ..line_named([" POLE\u{a0} 7", "Ga\u{ad}te", "barn"]),
      title: "New",
      report: "",
    }

    disguised.points[2] = Point { id: 99, name: "barn", kind: :manhole, minutes: 480 }
    cases: List<(Design, Text?)> = [
      (disguised, "Mill Lane"),
      (Design { ..disguised, ranking: :method }, "Mill Lane"),
      (Design { ..disguised, broken: 2 }, none),
      (line_named(["Pole 7", "Barn", "Gate"]), none),
      (line_named(["Pole 7", "Gate"]), none),
      (line_named(["Pole 7", "Gate", "Barn", "Shed"]), none),
      (line_named(["Pole", "7 Gate", "Barn"]), none),
    ]
    for (design, title) in cases {
      id = ines.send(Server.authoring.create(design))
      expect ines.send(Server.authoring.known_from(id)) == title
    }
  })
}
