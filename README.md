# Where Is the Break

A web app for training telephone line technicians. An instructor lays out a line from the exchange to a house, gives each test point a cost in minutes, and hides one break. Trainees listen for a dial tone at the points that they choose, and then name the broken stretch. Their review shows what each test ruled out, which told them nothing new, and how the best plan would have gone. Instructors follow the searches live, and compare the minutes spent.

## Starting it
It's written in Stet, and its tests and `stet run --watch` need Node 22.15 or later.

    ADMIN_EMAIL=you@example.com ADMIN_PASSWORD=… stet run --watch

Open the address that it prints, sign in as that admin, and press New exercise. Anyone else can join as a trainee, with a code that's mailed to them, and `stet run` prints that mail. Admins make instructors on the People screen, and can demote or disable each other. The server also starts with no settings, but then has no instructor.

NOTES.md has the rules and the open questions. In the code, start at src/search.stet, src/state.stet and src/access.stet. The page is in site/. After a change, run `stet prove --thorough` and `stet test --thorough --scripts`, and `stet accept` if a saved type has changed.

## What's proved
For every change that the server can save (src/state.stet and src/rules.stet):
- Only an instructor changes an exercise. It has one break, and never goes back a stage. Once it's opened, its line, costs and break stay as they are.
- A saved test has a tone if its point is before the break, and none if it's after.
- A trainee adds only to their own work, and only while the exercise is open. No point is saved twice in it.
- No test or diagnosis is changed or removed, and no test follows a diagnosis.

For the functions that mark a search (src/search.stet and src/steps.stet):
- Full credit is given exactly when the break is named and the tests leave no other stretch. That the marking is handed the right trainee's tests is only tested.
- A test is marked as nothing new exactly when it leaves the same stretches as before.

For the query behind an exercise's screen (src/secrecy.stet):
- What a trainee is sent doesn't depend on another trainee's work.
- Until they diagnose or the exercise closes, it tells them nothing about the break beyond their own saved tests.

These proofs trust Stet's store and its sign-in, and say nothing about a call that panics.

## What's only tested
- That no other call gives away the break or someone else's tests, by playing a scene twice with different secrets.
- That a proper call is accepted and saves what was asked, and that a refusal says why.
- That par comes from the best plan, against every possible plan for lines of up to seven points.
- Totals, places and standings, and everything on the page.
- Calls made at once, screens that are out of date, lost replies, crashes and restarts.

## Ready-made parts
The page uses Stet's look, data_table, sortable, dialog, menus, tooltips, avatar and icons. It leaves two where they might have fitted:
- zoomable, for a long line. That would shrink the names and buttons to fit, so the line scrolls sideways instead, and runs downward on a phone.
- data_table, for a trainee's tests and for People. The tests only make sense in the order that they were made, so they're a numbered list. People keeps the starter's list.

## Putting it online
Stet's pages are experimental, and `stet doc KNOWN.pages` lists their known bugs.

For a hosting service, run `stet release --verify --target x86_64-linux-gnu` and then `stet deploy docker`, which adds a Dockerfile and out/backup. Ship everything in out/, and give it these settings. `stet doc DEPLOY BACKUPS` has the rest.
- HOST=0.0.0.0 serves other machines, and PORT is 8080 by default. HOSTS lists the names that people call it by, separated by commas, such as notes.example.com or a router's nas.lan or nas.fritz.box. The server refuses any other, apart from an address or a local name such as localhost.
- STET_BEHIND_PROXY=https says that a proxy in front of it handles TLS. With no proxy, as on a local network, set it to `none`. Passwords and cookies then travel unencrypted.
- DATA is the folder that it saves in, which has to be on a disk that lasts. After the first start, set DATA_THERE=1, so that it won't start empty if that disk is missing. Back it up with `out/backup --from FOLDER --to NEW_FOLDER`, and never with cp.
- ADMIN_EMAIL and ADMIN_PASSWORD add an admin. Use an address that's yours, since its mail can reset the password. If no admin can sign in, a new address adds another.
- SMTP is the mail relay's HOST:PORT, and SMTP_LOGIN is user:password@HOST if it needs a login. MAIL_FROM is the sender's address, and SITE_URL is where a mail's links lead.
