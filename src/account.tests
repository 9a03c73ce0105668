import tasks
import test_tabs { open_tab }
import server/scenarios {
  TestClient, anonymous, becomes_true, checkpoint, kill, set_disk_fault, start, wait,
}
import ./main { play }
import ./people
import ./helpers/users {
  fill_in_join_form, invited, joined, mailed_code, post_join, sign_in_by_form, signed_in,
}

test "signing in takes the right password, which its owner can change" with scenarios, test_tabs {
  play(() => {
    (_, tab) = (joined("ann"), open_tab("/"))
    sign_in_by_form(tab, "ann", "a-wrong-one")
    expect tab.is_visible("Those details don't match an account.")
    sign_in_by_form(tab, "ann", "a-password")
    tab.visit("/account")
    tab.type("Current password", "a-password")
    tab.type("New password", "another-password")
    tab.click("Change password")
    expect tab.is_visible("Your password has been changed.")
  })
}

test "nobody joins without the code that was mailed to their address" with scenarios {
  play(() => {
    since = checkpoint()
    _ = post_join("ann", none)
    expect post_join("bo", mailed_code("ann", since)).contains("That code is wrong")
    expect anonymous().send(Server.account.sign_in("bo@example.com", "a-password")) fails _
  })
}

// ## Joining by invitation

const uninvited = "You need an invitation to join."

fn everyone(admin: TestClient) -> List<Text> { admin.send(Server.people.list()).map(it => it.name) }

test "once joining has closed, no code is mailed or accepted, even after a restart"
    with scenarios, test_tabs {
  play(() => {
    (admin, _, cy) = (signed_in("admin"), joined("ann"), open_tab("/", browser: "cy"))
    fill_in_join_form(cy, "cy")
    admin.send(Server.people.set_joining(:by_invitation))
    cy.click("Join")
    expect cy.is_visible(uninvited)

    kill()
    start([])
    since = checkpoint()
    for name in ["di", "ann"] {
      expect post_join(name, none).contains(uninvited)
      expect post_join(name, "a-wrong-code").contains(uninvited)
    }

    wait(1m)
    expect since.outgoing_calls("MAIL").is_empty() and everyone(admin) == ["Admin", "ann"]

    tab = open_tab("/")
    expect not tab.is_visible("Create an account")
    sign_in_by_form(tab, "ann", "a-password")
    expect tab.is_visible("Account")
  })
}

test "a sign-in screen that's open follows the admin's choice" with scenarios, test_tabs {
  play(() => {
    (admin, (ann, ann_id)) = (signed_in("admin"), invited("ann"))
    (welcome, ended) = (open_tab("/"), ann.open_tab("/"))
    admin.send(Server.people.set_disabled(ann_id, true))
    expect becomes_true(1m, () => ended.is_visible("Your session has ended."))
    for choice in [Joining.by_invitation, Joining.open] {
      admin.send(Server.people.set_joining(choice))
      wait(2s)
      for tab in [welcome, ended] {
        expect tab.is_visible("Create an account") == (choice == :open)
        expect tab.screen().contains("Joining is by invitation only.") == (choice != :open)
      }
    }
  })
}

// The choice is still on its way to the disk, so Cy's request begins while joining looks open.
test "nobody slips in as joining closes" with scenarios {
  play(() => {
    (admin, since) = (signed_in("admin"), checkpoint())
    _ = post_join("cy", none)
    code = mailed_code("cy", since)
    set_disk_fault(:slow(1s))
    replies = tasks.map_index(2, i => {
      if i == 0 {
        return admin.post_call(Server.people.set_joining(:by_invitation))
      }

      wait(200ms)
      post_join("cy", code)
    })

    set_disk_fault(:ok)
    expect replies[0].status() == 200 and replies[1].contains(uninvited)
    expect everyone(admin) == ["Admin"]
  })
}
