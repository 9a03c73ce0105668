import test_tabs { css, open_tab }
import server/scenarios { anonymous, checkpoint, kill, start, wait }
import ./main { play }
import ./people
import ./reset
import ./helpers/lines { mill_lane, opened }
import ./helpers/searches { work }
import ./helpers/users { id_of, invited, joined, mailed_code, signed_in }

test "an admin invites someone as an instructor, demotes them, and disables them"
    with scenarios, test_tabs {
  play(() => {
    (office, since) = (signed_in("admin").open_tab("/account"), checkpoint())
    office.click("People")
    office.type("Their name", "ann")
    office.type("Their email", "ann@example.com")
    office.type("Their role", "instructor")
    office.click("Invite")
    anonymous().send(Server.reset.set_password(mailed_code("ann", since), "a-password"))

    ann = signed_in("ann")
    expect ann.send(Server.people.list()).size == 2
    office.click("Make ann@example.com trainee")
    expect ann.send(Server.people.list()) fails e and e.kind is :forbidden
    office.click("Disable ann@example.com")
    expect ann.send(Server.people.list()) fails e and e.kind is :signed_out
  })
}

test "instructors can't give a role, or change their equals or an admin" with scenarios {
  play(() => {
    ((ann, _), _) = (invited("ann", :instructor), invited("bo", :instructor))
    inviting = Server.people.invite("cy", "cy@example.com", :instructor)
    expect ann.send(inviting) fails e and e.kind is :forbidden
    for person in ann.send(Server.people.list()) {
      expect ann.send(Server.people.set_disabled(person.id, true)) fails e and e.kind is :forbidden
    }
  })
}

test "an admin can disable another, even the first, but not themselves" with scenarios {
  play(() => {
    ((ann, ann_id), first) = (invited("ann", :admin), signed_in("admin"))
    ann.send(Server.people.set_disabled(id_of(ann, "admin"), true))
    expect first.send(Server.people.list()) fails e and e.kind is :signed_out
    expect ann.send(Server.people.set_disabled(ann_id, true)) fails e and e.kind is :forbidden
  })
}

test "invitations work while joining is closed, and only an admin can open it" with scenarios {
  play(() => {
    (admin, (omar, _), since) = (signed_in("admin"), invited("omar", :instructor), checkpoint())
    admin.send(Server.people.set_joining(:by_invitation))
    omar.send(Server.people.invite("di", "di@example.com", :trainee))
    anonymous().send(Server.reset.set_password(mailed_code("di", since), "a-password"))
    di = signed_in("di")
    work(di, opened(omar, mill_lane()), [0])

    opening = Server.people.set_joining(:open)
    expect [omar, di, anonymous()].map(it => it.post_call(opening).status()) == [403, 403, 401]
    expect anonymous().send(Server.account.who_may_join()) == :by_invitation
    admin.send(opening)
    expect joined("cy").send(Server.account.my_name()) == "cy"
  })
}

test "a new ADMIN_EMAIL adds an admin while joining is closed" with scenarios {
  play(() => {
    signed_in("admin").send(Server.people.set_joining(:by_invitation))
    kill()
    start(["ADMIN_EMAIL=ines@example.com"])
    expect signed_in("ines").send(Server.account.is_admin())
  })
}

test "an admin chooses who may join on People, where instructors see it" with scenarios, test_tabs {
  play(() => {
    office = signed_in("admin").open_tab("/people")
    tab = invited("omar", :instructor).0.open_tab("/people")
    expect office.is_checked("Anyone may join") and tab.is_checked("Anyone may join")
    for (label, choice) in [
      ("By invitation only", Joining.by_invitation),
      ("Anyone may join", Joining.open),
    ] {
      office.click(label)
      wait(2s)
      expect anonymous().send(Server.account.who_may_join()) == choice
      expect office.is_checked(label) and tab.is_checked(label) and tab.is_disabled(label)
    }
  })
}

test "People doesn't go on showing a choice that couldn't be saved" with scenarios, test_tabs {
  play(() => {
    office = signed_in("admin").open_tab("/people")
    office.set_network(:offline)
    office.click("By invitation only")
    wait(1m)
    expect office.is_checked("Anyone may join") and not office.is_checked("By invitation only")
  })
}

test "on a phone, each person's buttons are on one line under their name"
    with scenarios, test_tabs {
  play(() => {
    admin = signed_in("admin")
    admin.send(
      Server.people.invite("Yan Featherstonehaugh", "yan@example.com", each(:trainee, :admin))
    )
    tab = admin.open_tab("/people")
    tab.resize(390, 800)
    name = tab.bounding_box(css("div:has(+ .buttons)"))
    buttons = tab.bounding_boxes(css(".buttons button"))
    expect buttons.size == 4 and (buttons[0].x - name.x).abs() < 10.0
    expect buttons.all(it => it.y == buttons[0].y and it.y >= name.y + name.height)
    expect not tab.overflows_horizontally(css("html, .buttons"))
  })
}
