import test_tabs { BrowserTab, css }
import server/scenarios { TestClient, anonymous, as_user, becomes_true, checkpoint }
import ./account { joined, mailed_code, signed_in }
import ./authoring { as_it_is, mill_lane, opened }
import ./fieldwork { work }
import ./main { play }
import ./people { id_of, invited }

pub fn table_rows(tab: BrowserTab) -> List<Text> {
  List.filled_by(tab.count(css("tbody tr")), i => {
    tab.texts(css("tbody tr:nth-child({i + 1}) > *"))
      .filter(cell => not cell.is_empty())
      .join(" | ")
  })
}

test "the quickest full credit comes first, ahead of any quicker guess" with scenarios, test_tabs {
  play(() => {
    ines = signed_in("admin")
    id = opened(ines, mill_lane())
    work(joined("ann"), id, [3, 4, 2], named: 3)
    work(joined("bo"), id, [], named: 3)
    work(joined("cy"), id, [2, 3], named: 3)
    work(joined("di"), id, [3, 2], named: 3)
    work(joined("ed"), id, [3], named: 0)
    work(joined("flo"), id, [0])
    work(joined("gus"), opened(ines, mill_lane()), [1])

    tab = ines.open_tab("/exercises/{id}")
    expect table_rows(tab) == [
      "cy cy@example.com | 1 | Full credit | 2 | 0 min | 34 min",
      "di di@example.com | 1 | Full credit | 2 | 0 min | 34 min",
      "ann ann@example.com | 3 | Full credit | 3 | 16 min | 50 min",
      "bo bo@example.com | Lucky guess | 0 | 0 min | 0 min",
      "ed ed@example.com | Wrong stretch | 1 | 0 min | 2 min",
      "flo flo@example.com | Still working | 1 | 0 min | 4 min",
    ]
    expect tab.texts(css(".stats dd:not(.muted)")) == ["3", "34 min", "39 min", "42 min"]
    expect tab.is_visible("of 6 who started")
    expect tab.texts(css(".detail > *")).join(", ")
      == "4 min, 1 tested, 8 min, 32 min, 3 tested, 2 min, 4 tested, 16 min, 1 tested"

    // Ann's 50 minutes fill the width.
    for (part, share) in [("useful", "68%"), ("wasted", "32%"), ("par", "84%")] {
      expect tab.attribute(css("tbody tr:nth-child(3) .{part}"), "style")?.contains(share) == true
    }
  })
}

test "an instructor follows a search as it happens, and can no longer delete it"
    with scenarios, test_tabs {
  play(() => {
    (ines, ann) = (signed_in("admin"), joined("ann"))
    id = opened(ines, mill_lane())
    tab = ines.open_tab("/exercises/{id}")
    expect tab.screen().contains("Nobody has started yet") and tab.is_visible("Delete")
    work(ann, id, [1, 0])
    expect becomes_true(15s, () => tab.is_visible("Still working")) and not tab.is_visible("Delete")
    expect ines.send(Server.authoring.delete(as_it_is(ines, id))) fails e
      and e.message.contains("can only be closed")

    tab.click("ann")
    expect tab.is_visible("ann's search")
      and tab.texts(css(".wasted b")) == ["2. P1", "Nothing new"]
  })
}

test "a trainee can't open an instructor's review, even of their own search" with scenarios {
  play(() => {
    (id, (ann, ann_id)) = (opened(signed_in("admin"), mill_lane()), invited("ann"))
    work(ann, id, [0])
    for trainee in [ann, joined("bo")] {
      expect trainee.send(Server.results.review(id, ann_id)) fails e and e.kind is :forbidden
    }
  })
}

// ## Namesakes

// Joins as Ann Lee, from this mailbox at example.com.
fn ann_lee(mailbox: Str) -> TestClient {
  (email, since) = ("{mailbox}@example.com", checkpoint())
  anonymous().send(Server.account.join("Ann Lee", email, "a-password", none))
  joining = Server.account.join("Ann Lee", email, "a-password", mailed_code(mailbox, since))
  as_user(mailbox).with_login(anonymous().post_call(joining))
}

test "instructors tell namesakes apart by their addresses, and trainees are sent neither"
    with scenarios, test_tabs {
  set_time_limit(2m)
  play(() => {
    (ines, ann, lee) = (signed_in("admin"), ann_lee("ann"), ann_lee("lee"))
    id = opened(ines, mill_lane())
    work(lee, id, [], named: 0)
    work(ann, id, [3, 2], named: 3)
    (ann_id, lee_id) = (id_of(ines, "ann"), id_of(ines, "lee"))
    for (trainee, other_id) in [(ann, lee_id), (lee, ann_id)] {
      own = trainee.open_tab("/")
      for path in ["exercises/{id}", "exercises/{id}/trainees/{other_id}", "standings", "people"] {
        own.visit("/{path}")
      }

      expect own.received_text().contains("Mill Lane")
      expect not own.received_text().contains("@example.com")
    }

    if each(false, true) {
      ines.send(Server.people.set_disabled(lee_id, true))
      ines.send(Server.people.set_role(ann_id, :admin))
    }

    tab = invited("omar", :instructor).0.open_tab("/exercises/{id}")
    expect table_rows(tab) == [
      "Ann Lee ann@example.com | 1 | Full credit | 2 | 0 min | 34 min",
      "Ann Lee lee@example.com | Wrong stretch | 0 | 0 min | 0 min",
    ]
    for (email, outcome) in [
      ("ann@example.com", "Full credit"), ("lee@example.com", "Wrong stretch"),
    ] {
      tab.click(test_tabs.in_row(email, "Ann Lee"))
      expect tab.texts(css("main > header p, .verdict h2")) == ["Ann Lee's search", email, outcome]
      tab.back()
    }

    tab.click("Standings")
    expect table_rows(tab) == [
      "Ann Lee ann@example.com | 1 | 1 | 0 min | 34 min | 8 min under",
      "Ann Lee lee@example.com | 1 | 0 | 0 min",
    ]
    tab.type(css("input[type=search]"), "lee@")
    expect becomes_true(2s, () => tab.texts(css(".address")) == ["lee@example.com"])
  })
}

test "all of a long address can be read on a phone" with scenarios, test_tabs {
  play(() => {
    (ines, mailbox) = (signed_in("admin"), "w".repeat(64))
    id = opened(ines, mill_lane())
    work(ann_lee(mailbox), id, [3, 2], named: 3)
    tab = ines.open_tab("/")
    tab.resize(360, 800)
    for path in ["exercises/{id}", "exercises/{id}/trainees/{id_of(ines, mailbox)}", "standings"] {
      tab.visit("/{path}")
      box = tab.bounding_box(css(".address", text: "{mailbox}@example.com"))
      expect box.x >= 0.0 and box.x + box.width <= 360.0 and box.width >= 180.0
      expect not tab.overflows_horizontally(css("html, .address, :has(> .address)"))
    }
  })
}
