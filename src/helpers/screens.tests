// Reads back what a screen shows.
import test_tabs { BrowserTab, css }
import server/scenarios { TestClient }
import ../debrief { CostlyChoice }
import ../exercises
import ../results { Results }

pub data Teaching { results: Results, costliest: List<CostlyChoice> }

// What an instructor is sent for an exercise's screen.
pub fn teaching(instructor: TestClient, id: Str) -> Teaching {
  :teaching(_, results, costliest) =
    instructor.send(Server.exercises.show(id)) else panic("they're a trainee")
  Teaching { results, costliest }
}

pub fn table_rows(tab: BrowserTab, within: Str = "main") -> List<Text> {
  List.filled_by(tab.count(css("{within} tbody tr")), i => {
    tab.texts(css("{within} tbody tr:nth-child({i + 1}) > *"))
      .filter(cell => not cell.is_empty())
      .join(" | ")
  })
}

// Returns all that each card says under its title.
pub fn cards(tab: BrowserTab) -> List<Text> {
  List.filled_by(tab.count(css(".cards li")), i => {
    tab.texts(css(".cards li:nth-child({i + 1}) :is(small, .progress > *)")).join(" | ")
  })
}

// What a review says about the choice of each test.
pub fn losses_shown(tab: BrowserTab) -> List<Text> {
  List.filled_by(tab.count(css("#search li")), i => {
    tab.texts(css("#search li:nth-child({i + 1}) .loss > *")).join(": ")
  })
}

// Time spent, minutes lost, the time that told nothing new, and par.
pub fn totals_shown(tab: BrowserTab) -> List<Text> { tab.texts(css(".stats dd:not(.muted)")) }

// Whether all that these select is inside the window, with nothing spilling out of it.
pub fn fits(tab: BrowserTab, selectors: Str, width: F64) -> Bool {
  tab.bounding_boxes(css(selectors)).all(box => box.x >= 0.0 and box.x + box.width <= width)
    and not tab.overflows_horizontally(css("html, {selectors}"))
}
