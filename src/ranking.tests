// Choosing an exercise's ranking, and where it's shown. results.tests has the places that it gives.
import calls { Edit }
import test_tabs { css }
import server/scenarios { becomes_true, kill, start }
import ../share/exercise { Ranking }
import ./authoring
import ./main { play }
import ./helpers/editor { copy_in_editor }
import ./helpers/lines { as_it_is, mill_lane, opened }
import ./helpers/searches { work }
import ./helpers/users { invited, joined, signed_in }

test "a draft's ranking is fixed once it's opened, and its copy starts with it"
    with scenarios, test_tabs {
  set_time_limit(2m)
  play(() => {
    ines = signed_in("admin")
    id = ines.send(Server.authoring.create(mill_lane()))
    office = ines.open_tab("/exercises/{id}/edit")
    office.type("Ranked by", "Method")
    for button in ["Save draft", "Open to trainees", "Open it"] { office.click(button) }
    expect office.is_visible("Ranked by method")
    office.close()

    going_back = Server.authoring.update(id, Edit.of(mill_lane(ranking: :method), mill_lane()))
    expect ines.send(going_back) fails e and e.message.contains("can't be changed")
    kill()
    start([])
    expect as_it_is(ines, id).value.design.ranking == :method

    tab = copy_in_editor(ines, id)
    expect tab.value("Ranked by") == "method"
    tab.type("Ranked by", "Minutes spent")
    tab.click("Save draft")
    expect tab.is_visible("Ranked by minutes spent")
    tab.click("Open to trainees")
    expect tab.has_text(css("dialog"), "Trainees may already know this break from Mill Lane.")
  })
}

test "a draft whose ranking a colleague has changed isn't opened unseen" with scenarios {
  play(() => {
    (ines, (omar, _)) = (signed_in("admin"), invited("omar", :instructor))
    id = ines.send(Server.authoring.create(mill_lane()))
    seen = as_it_is(ines, id)
    _ = omar.send(Server.authoring.update(id, Edit.of(mill_lane(), mill_lane(ranking: :method))))
    expect ines.send(Server.authoring.open(seen)) fails e and e.code == "changed_elsewhere"
  })
}

test "a trainee sees the ranking as they work, and in their review" with scenarios, test_tabs {
  set_time_limit(2m)
  play(() => {
    (ranking, said) = each((Ranking.minutes_spent, "minutes spent"), (Ranking.method, "method"))
    (id, ann) = (opened(signed_in("admin"), mill_lane(ranking: ranking)), joined("ann"))
    tab = ann.open_tab("/exercises/{id}")
    expect tab.is_visible("Ranked by {said}")
    expect tab.screen().contains("Your choices count, and not your luck.") == (ranking == :method)
    expect tab.screen().contains("in as few minutes as you can") == (ranking == :minutes_spent)
    work(ann, id, [], named: 0)
    expect becomes_true(15s, () => tab.is_visible("Your review"))
      and tab.is_visible("Ranked by {said}")
  })
}
