// The example in README.md, step by step. If a figure or a label changes here, change it there too.
import test_tabs { css, open_tab }
import server/scenarios { wait }
import ./main { play }
import ./helpers/screens { cards, losses_shown, table_rows, totals_shown }
import ./helpers/searches { test_on_page }
import ./helpers/users { join_by_form, sign_in_by_form }

test "an exercise is laid out, opened, worked, reviewed and compared" with scenarios, test_tabs {
  set_time_limit(2m)
  play(() => {
    office = open_tab("/")
    sign_in_by_form(office, "admin", "a-password")
    office.click("New exercise")
    office.type("Title", "Farm line")
    for button in ["Start from Country lane", "Stretch E", "Save draft"] { office.click(button) }
    expect office.is_visible("The break is in stretch E, between Orchard pole and River pole.")
    expect office.screen().contains("Par for this break is 107 min.")
    for button in ["Open to trainees", "Open it"] { office.click(button) }

    tab = open_tab("/", browser: "private window")
    join_by_form(tab, "ann")
    tab.click("Farm line")
    for point in ["Orchard pole, 25 min", "River pole, 55 min"] { test_on_page(tab, point) }
    expect tab.texts(css(".list .status")) == ["Dial tone", "No tone"]
    for button in ["Stretch E", "Name this stretch", "That's my diagnosis"] { tab.click(button) }

    expect tab.texts(css(".verdict h2")) == ["Full credit"]
    expect totals_shown(tab) == ["80 min", "30.9 min", "0 min", "107 min"]
    expect losses_shown(tab)
      == ["Lost 5.9 min: Chapel pedestal was best", "Lost 25.0 min: Dairy cabinet was best"]
    tab.click("Exercises")
    expect cards(tab) == ["9 test points · Par 107 min | Full credit | 80 min | 27 min under"]

    wait(5s)
    expect table_rows(office, within: "#comparison")
      == ["ann ann@example.com | 1 | Full credit | 2 | 0 min | 80 min | 30.9 min"]
    expect table_rows(office, within: "#costliest") == [
      "River pole | E to J | Dairy cabinet was best | 1 | 25.0 min",
      "Orchard pole | A to J | Chapel pedestal was best | 1 | 5.9 min",
    ]
  })
}
