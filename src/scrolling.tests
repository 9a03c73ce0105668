// Where the drawing of a long line is scrolled to.
import calls { Edit }
import test_tabs { BrowserTab, css }
import server/scenarios { becomes_true, wait }
import ./authoring
import ./main { play }
import ./people
import ./helpers/lines { longest_line, opened }
import ./helpers/searches { test_on_page, work }
import ./helpers/users { invited, joined, signed_in }

// Whether this part of the drawing shows without any sideways scrolling.
fn is_in_sight(tab: BrowserTab, selector: Str) -> Bool {
  (frame, part) = (tab.bounding_box(css(".diagram")), tab.bounding_box(css(selector)))
  frame.x <= part.x
    and part.x + part.width <= frame.x + frame.width
    and not tab.overflows_horizontally(css("html"))
}

const exchange = ".stop:first-child"

fn scroll_line(tab: BrowserTab, pixels: F64) { tab.scroll_by(css(".diagram"), pixels, 0.0) }

test "a break near the house is in sight, once it may be known" with scenarios, test_tabs {
  set_time_limit(2m)
  play(() => {
    ines = signed_in("admin")
    id = opened(ines, longest_line(18))
    tab = joined("ann").open_tab("/exercises/{id}")
    expect is_in_sight(tab, exchange)
    for number in [10, 15, 18, 19] { test_on_page(tab, "P{number}, 5 min") }
    for button in ["Stretch S", "Name this stretch", "That's my diagnosis"] { tab.click(button) }
    expect tab.is_visible("Full credit") and is_in_sight(tab, ".broken")

    office = ines.open_tab("/exercises/{id}")
    expect is_in_sight(office, ".broken")
    for link in ["ann", "All results", "Make a copy"] {
      office.click(link)
      expect is_in_sight(office, ".broken")
    }

    office.visit("/exercises/{id}")
    scroll_line(office, -2000.0)
    work(joined("bob"), id, [0])
    expect becomes_true(15s, () => office.is_visible("bob")) and is_in_sight(office, exchange)
  })
}

test "every drawing opens with its break in sight, wherever that is" with scenarios, test_tabs {
  set_time_limit(5m)
  play(() => {
    (ines, (ann, ann_id)) = (signed_in("admin"), invited("ann"))
    (office, tab) = (ines.open_tab("/"), ann.open_tab("/"))

    // The narrowest window that scrolls ends near stretch G, and the usual one near N.
    cases: List<(Int, Size)> = [(641, 0), (641, 6), (641, 20), (1280, 12), (1280, 13), (1280, 20)]
    for (width, broken) in cases {
      for window in [office, tab] { window.resize(width, 800) }
      id = opened(ines, longest_line(broken))
      draft_id = ines.send(Server.authoring.create(longest_line(broken)))
      work(ann, id, [0])
      for path in [id, "{id}/trainees/{ann_id}", "{id}/copy", draft_id, "{draft_id}/edit"] {
        office.visit("/exercises/{path}")
        expect is_in_sight(office, ".broken")
      }

      tab.visit("/exercises/{id}")
      ines.send(Server.authoring.close(id))
      expect becomes_true(15s, () => tab.is_visible("Unfinished")) and is_in_sight(tab, ".broken")
    }
  })
}

test "the page never scrolls down to the break" with scenarios, test_tabs {
  set_time_limit(2m)
  play(() => {
    (ines, (ann, ann_id)) = (signed_in("admin"), invited("ann"))
    (id, draft_id) =
      (opened(ines, longest_line(18)), ines.send(Server.authoring.create(longest_line(18))))
    work(ann, id, [0], named: 18)
    for (client, path) in [
      (ann, id),
      (ines, id),
      (ines, "{id}/trainees/{ann_id}"),
      (ines, "{draft_id}/edit"),
    ] {
      tab = client.open_tab("/")
      tab.resize(390, 800)
      tab.visit("/exercises/{path}")
      expect tab.bounding_box(css("h1")).y > 0.0 and tab.bounding_box(css(".broken")).y > 800.0
    }
  })
}

test "the editor opens on a break that hasn't been saved yet" with scenarios, test_tabs {
  set_time_limit(2m)
  play(() => {
    ines = signed_in("admin")
    tab = ines.open_tab("/exercises/{ines.send(Server.authoring.create(longest_line(20)))}/edit")
    for letter in ["A", "R"] {
      tab.click("Stretch {letter}")
      tab.reload()
      expect tab.texts(css(".broken .tag")) == [letter] and is_in_sight(tab, ".broken")
    }
  })
}

test "no live update moves a drawing that its reader has scrolled" with scenarios, test_tabs {
  set_time_limit(2m)
  play(() => {
    (ines, (ann, ann_id)) = (signed_in("admin"), invited("ann"))
    (id, draft_id) =
      (opened(ines, longest_line(18)), ines.send(Server.authoring.create(longest_line(0))))
    work(ann, id, [0])
    tabs = [id, "{id}/trainees/{ann_id}", draft_id, "{draft_id}/edit"].map(
      path => ines.open_tab("/exercises/{path}")
    )

    // On the draft, a reader who goes all the way back ends up just where it opened.
    back = each(-2000.0, -500.0)
    for tab in tabs {
      scroll_line(tab, 2000.0)
      scroll_line(tab, back)
    }

    before = tabs.map(tab => (tab.screen(), tab.bounding_box(css(exchange)).x))
    work(ann, id, [19], named: 5)
    ines.send(Server.authoring.close(id))
    _ = ines.send(Server.authoring.update(draft_id, Edit.of(longest_line(0), longest_line(20))))
    wait(5s)
    for i, (screen, x) in before {
      expect tabs[i].screen() != screen and tabs[i].bounding_box(css(exchange)).x == x
    }
  })
}

// Ann's tab has been scrolled to the break, since she begins as an instructor.
test "a working trainee's screen is the same wherever the break is" with scenarios, test_tabs {
  set_time_limit(2m)
  play(() => {
    (ines, (ann, ann_id)) = (signed_in("admin"), invited("ann"))
    breaks: List<Size> = [1, 14, 20]
    sights = breaks.map(broken => {
      ines.send(Server.people.set_role(ann_id, :instructor))
      tab = ann.open_tab("/exercises/{opened(ines, longest_line(broken))}")
      ines.send(Server.people.set_role(ann_id, :trainee))
      wait(5s)
      expect tab.is_visible("Name this stretch") and is_in_sight(tab, exchange)
      test_on_page(tab, "P1, 5 min")
      tab.reload()
      expect is_in_sight(tab, exchange)
      (tab.screen().replace(tab.address(), ""), tab.bounding_boxes(css(".stretch")))
    })

    expect sights.all(sight => sight == sights[0])
  })
}
