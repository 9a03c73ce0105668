import test_tabs { open_tab }
import server/scenarios { anonymous }
import ./account { join_by_form }
import ./main { play }

test "a new trainee has no exercises yet, and a visitor can't ask" with scenarios, test_tabs {
  play(() => {
    tab = open_tab("/")
    join_by_form(tab, "ann")
    expect tab.is_visible("No faults have been reported")
    tab.click("Account")
    tab.click("Sign out")
    expect tab.is_visible("Sign in")
    expect anonymous().send(Server.exercises.list()) fails e and e.kind is :signed_out
  })
}
