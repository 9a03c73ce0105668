// What the editor draws once a colleague's save has joined its own edit. placing.tests has where
// the break then goes.
import test_tabs { css }
import server/scenarios
import ./main { play }
import ./helpers/editor { Change, make_changes, save_and_share, two_editors }

test "a line that two instructors have made too long is still drawn" with scenarios, test_tabs {
  set_time_limit(2m)
  play(() => {
    (mine, theirs) = two_editors()
    for tab in [mine, theirs] { make_changes(tab, List.filled(11, Change.add)) }
    save_and_share(theirs)
    expect mine.is_visible("27 of 20 points") and mine.texts(css(".tag"))[25..] == ["Z", "AA", "AB"]
  })
}

test "the editor asks for the break again if a colleague removes its stretch"
    with scenarios, test_tabs {
  play(() => {
    (mine, theirs) = two_editors()
    mine.click("Stretch F")
    theirs.click("Remove point 5")
    save_and_share(theirs)
    expect mine.texts(css("hgroup [role=status]"))
      == ["Choose a stretch's letter to hide the break there."]
  })
}

test "however two instructors reshape a line, the editor says just what it draws"
    with scenarios, test_tabs {
  set_time_limit(5m)

  // The longest line, the shortest, one without its last point, and one with its break at the
  // house.
  shapes: List<List<Change>> = [
    List.filled(15, Change.add),
    List.filled(4, Change.remove(0)),
    [:remove(4)],
    [:move_break(5)],
  ]
  play(() => {
    (mine, theirs) = two_editors()
    for tab in [mine, theirs] { make_changes(tab, shapes[each(0..shapes.size)]) }
    save_and_share(theirs)

    // Between them they may have removed every point.
    if mine.count(css(".point")) == 0 {
      expect mine.is_visible("Start from Short drop") and not mine.is_visible("The line")
      return
    }

    expect Set.of(mine.texts(css(".tag"))).size == mine.count(css(".point")) + 1
    said = mine.texts(css("hgroup [role=status]"))[0]
    match mine.texts(css(".broken .tag")).first() {
      some(drawn) => expect said.starts_with("It's hidden in stretch {drawn},")
      none => expect said.starts_with("Choose a stretch's letter")
    }
  })
}
