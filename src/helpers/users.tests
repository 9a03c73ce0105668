// The people in a scene. Each has a mailbox at example.com, and the password "a-password".
// They're called by their mailbox, unless they're given a `name`.
//
// `Server.FILE.NAME(…)` makes the call that the page would. A client's `send` sends it and returns
// the result, or fails as it would on the page. `post_call` returns the whole reply.
import test_tabs { BrowserTab }
import server/scenarios {
  Checkpoint, Reply, TestClient, anonymous, as_user, becomes_true, checkpoint, last_as_reply,
}
import ../account
import ../people
import ../reset
import ../roles { Role }

// The settings in `play` add an admin, who is `signed_in("admin")`.
pub fn signed_in(mailbox: Str) -> TestClient {
  signing_in = Server.account.sign_in("{mailbox}@example.com", "a-password")
  as_user(mailbox).with_login(anonymous().post_call(signing_in))
}

// Returns a new trainee, who has joined by themselves.
pub fn joined(mailbox: Str, name: Str? = none) -> TestClient {
  since = checkpoint()
  expect post_join(mailbox, none, name: name).status() == 200
  as_user(mailbox).with_login(post_join(mailbox, mailed_code(mailbox, since), name: name))
}

pub fn post_join(mailbox: Str, code: Text?, name: Str? = none) -> Reply {
  joining = Server.account.join(name else mailbox, "{mailbox}@example.com", "a-password", code)
  anonymous().post_call(joining)
}

// Returns someone whom the admin has invited, and their account's id.
pub fn invited(mailbox: Str, role: Role = :trainee, name: Str? = none) -> (TestClient, Text) {
  (admin, since) = (signed_in("admin"), checkpoint())
  admin.send(Server.people.invite(name else mailbox, "{mailbox}@example.com", role))
  anonymous().send(Server.reset.set_password(mailed_code(mailbox, since), "a-password"))
  (signed_in(mailbox), id_of(admin, mailbox))
}

pub fn id_of(staff: TestClient, mailbox: Str) -> Text {
  everyone = staff.send(Server.people.list())
  copy (everyone.first_where(it => it.email == "{mailbox}@example.com") else panic("not listed")).id
}

// Returns the code in the newest mail to them, which starts with that or with a link that ends in
// it.
pub fn mailed_code(mailbox: Str, since: Checkpoint) -> Text {
  to_them: Text = "MAIL {mailbox.lower_ascii()}@example.com"
  expect becomes_true(20s, () => not since.outgoing_calls(to_them).is_empty())
  line = copy last_as_reply(since.outgoing_calls(to_them)).body.lines()[0]
  Text(line.cut('#').1 else line)
}

pub fn join_by_form(tab: BrowserTab, mailbox: Str) {
  fill_in_join_form(tab, mailbox)
  tab.click("Join")
}

// Goes as far as typing the code that's mailed.
pub fn fill_in_join_form(tab: BrowserTab, mailbox: Str) {
  tab.click("Create an account")
  tab.type("Email", "{mailbox}@example.com")
  tab.type("Name", mailbox)
  tab.type("Password", "a-password")
  since = checkpoint()
  tab.click("Join")
  tab.type("Code", mailed_code(mailbox, since))
}

pub fn sign_in_by_form(tab: BrowserTab, mailbox: Str, password: Str) {
  tab.type("Email", "{mailbox}@example.com")
  tab.type("Password", password)
  tab.click("Sign in")
}
