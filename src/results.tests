import test_tabs { BrowserTab, css }
import server/scenarios { becomes_true }
import ./account { joined, signed_in }
import ./authoring { as_it_is, mill_lane, opened }
import ./fieldwork { work }
import ./main { play }
import ./people { invited }

pub fn table_rows(tab: BrowserTab) -> List<Text> {
  List.filled_by(tab.count(css("tbody tr")), i => {
    tab.texts(css("tbody tr:nth-child({i + 1}) > *"))
      .filter(cell => not cell.is_empty())
      .join(" | ")
  })
}

test "the quickest full credit comes first, ahead of any quicker guess" with scenarios, test_tabs {
  play(() => {
    ines = signed_in("admin")
    id = opened(ines, mill_lane())
    work(joined("ann"), id, [3, 4, 2], named: 3)
    work(joined("bo"), id, [], named: 3)
    work(joined("cy"), id, [2, 3], named: 3)
    work(joined("di"), id, [3, 2], named: 3)
    work(joined("ed"), id, [3], named: 0)
    work(joined("flo"), id, [0])
    work(joined("gus"), opened(ines, mill_lane()), [1])

    tab = ines.open_tab("/exercises/{id}")
    expect table_rows(tab) == [
      "cy | 1 | Full credit | 2 | 0 min | 34 min",
      "di | 1 | Full credit | 2 | 0 min | 34 min",
      "ann | 3 | Full credit | 3 | 16 min | 50 min",
      "bo | Lucky guess | 0 | 0 min | 0 min",
      "ed | Wrong stretch | 1 | 0 min | 2 min",
      "flo | Still working | 1 | 0 min | 4 min",
    ]
    expect tab.texts(css(".stats dd:not(.muted)")) == ["3", "34 min", "39 min", "42 min"]
    expect tab.is_visible("of 6 who started")
    expect tab.texts(css(".detail > *")).join(", ")
      == "4 min, 1 tested, 8 min, 32 min, 3 tested, 2 min, 4 tested, 16 min, 1 tested"

    // Ann's 50 minutes fill the width.
    for (part, share) in [("useful", "68%"), ("wasted", "32%"), ("par", "84%")] {
      expect tab.attribute(css("tbody tr:nth-child(3) .{part}"), "style")?.contains(share) == true
    }
  })
}

test "an instructor follows a search as it happens, and can no longer delete it"
    with scenarios, test_tabs {
  play(() => {
    (ines, ann) = (signed_in("admin"), joined("ann"))
    id = opened(ines, mill_lane())
    tab = ines.open_tab("/exercises/{id}")
    expect tab.screen().contains("Nobody has started yet") and tab.is_visible("Delete")
    work(ann, id, [1, 0])
    expect becomes_true(15s, () => tab.is_visible("Still working")) and not tab.is_visible("Delete")
    expect ines.send(Server.authoring.delete(as_it_is(ines, id))) fails e
      and e.message.contains("can only be closed")

    tab.click("ann")
    expect tab.is_visible("ann's search")
      and tab.texts(css(".wasted b")) == ["2. P1", "Nothing new"]
  })
}

test "a trainee can't open an instructor's review, even of their own search" with scenarios {
  play(() => {
    (id, (ann, ann_id)) = (opened(signed_in("admin"), mill_lane()), invited("ann"))
    work(ann, id, [0])
    for trainee in [ann, joined("bo")] {
      expect trainee.send(Server.results.review(id, ann_id)) fails e and e.kind is :forbidden
    }
  })
}
