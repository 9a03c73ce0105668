import test_tabs { css, open_tab }
import server/scenarios { anonymous }
import ./authoring
import ./main { play }
import ./helpers/lines { mill_lane }
import ./helpers/users { join_by_form, signed_in }

test "a new trainee has no exercises yet, and a visitor can't ask" with scenarios, test_tabs {
  play(() => {
    tab = open_tab("/")
    join_by_form(tab, "ann")
    expect tab.is_visible("No faults have been reported")
    tab.click("Account")
    tab.click("Sign out")
    expect tab.is_visible("Sign in")
    expect anonymous().send(Server.exercises.list()) fails e and e.kind is :signed_out
  })
}

test "each link in the navigation leads to its screen" with scenarios, test_tabs {
  play(() => {
    tab = signed_in("admin").open_tab("/")
    for screen in ["Standings", "People", "Exercises"] {
      tab.click(screen)
      expect tab.texts(css("nav [aria-current], h1")) == [screen, screen]
    }
  })
}

test "an instructor sees the line, its costs and its break" with scenarios, test_tabs {
  play(() => {
    ines = signed_in("admin")
    (broken, letter, place) =
      each((0, "A", "the exchange and P1"), (3, "D", "P3 and P4"), (5, "F", "P5 and the house"))
    _ = ines.send(Server.authoring.create(mill_lane(broken: broken)))
    tab = ines.open_tab("/")
    tab.click("Mill Lane")
    expect tab.texts(css(".stop b")) == ["Exchange", "P1", "P2", "P3", "P4", "P5", "House"]
    expect tab.texts(css(".detail")) == ["4 min", "8 min", "32 min", "2 min", "16 min"]
    expect tab.texts(css(".broken .tag")) == [letter]
    expect tab.is_visible("The break is in stretch {letter}, between {place}.")
  })
}
