# Where Is the Break

This is a web app for training telephone line technicians. An instructor lays out a phone line as a chain of test points, from the exchange to a house, and hides one break in it. Trainees look for the break by listening for a dial tone at the points that they choose. Points before the break have a tone, and points after it don't. Each test costs the minutes that it would take in the field, so the skill is in choosing where to test.

The app uses four terms of its own.
- A **stretch** is the cable between two neighboring points, or between a point and either end of the line. Stretches are lettered from the exchange, starting at A, and the break is in one of them.
- A trainee finishes by naming a stretch. They earn **full credit** if it's the broken one, and their own tests have ruled out all of the others.
- **Par** is the number of minutes that the best plan spends on finding this break. The best plan doesn't know where the break is, and takes the fewest minutes on average over all of the stretches. So a lucky trainee can beat par.
- **Minutes lost** say how good a trainee's choices were, leaving luck out. A test loses the extra minutes that choosing it adds to the search, on average over the stretches that were still possible. The best choice loses none.

Afterward, each trainee gets a review of what their tests ruled out and what each one lost. Instructors follow the searches as they happen, and compare the trainees. An exercise ranks them either by the minutes that they spent, or by Method, which goes by the minutes that they lost.

## Trying it
You need Stet, which the app is written in. Start the server from this folder:

    ADMIN_EMAIL=ines@example.com ADMIN_PASSWORD=try-this-line stet run

That adds an admin, who is an instructor too, and saves its data in the folder data/. It prints any mail in the terminal instead of sending it.

1. **Lay out an exercise.** Open http://127.0.0.1:8080, and sign in with that email address and password. Press New exercise, type the title Farm line, and press "Start from Country lane". Under "The break", press the letter E, and then press Save draft. The screen says "The break is in stretch E, between Orchard pole and River pole.", and gives par as 107 min.
2. **Open it.** Press "Open to trainees", and then "Open it".
3. **Join as a trainee.** Open the same address in a private window, and press "Create an account". Enter ann@example.com, the name Ann and the password dial-tone-please, and press Join. The terminal prints a code under "Your code to join". Enter that, and press Join again.
4. **Test.** Choose Farm line. Press Test under Orchard pole, and then "Clip on and listen". That takes 25 minutes, and there's a dial tone. Do the same at River pole, which takes 55 minutes and has no tone.
5. **Diagnose.** Only stretch E lies between those two points. Press E, "Name this stretch" and "That's my diagnosis".
6. **Read the review.** Ann has full credit, with 80 min spent and 30.9 min lost. Her first test lost 5.9 min, and Chapel pedestal was best. Her second lost 25.0 min, and Dairy cabinet was best. She still beat par, by luck, so her card on the Exercises screen says "27 min under".
7. **Read the comparison.** Go back to the instructor's window. Ann is in place 1, with full credit, 2 tests, 80 min spent and 30.9 min lost. Her tests are also the class's costliest choices so far: River pole with 25.0 min, and then Orchard pole with 5.9 min.

The Standings screen adds up each trainee's results over all of the exercises. On the People screen, admins make instructors, and can demote or disable each other. The server also starts with no settings, but then has no instructor.

## Running a graded course
- Have an admin choose "By invitation only" on People. Until then anyone can join, and since any diagnosis shows the break, a trainee could look at it from a second account. Accounts that are already there keep working, so disable any that you don't know. The results show each trainee's email address under their name.
- An invitation outlasts its sender's account, even one for a new admin. So when you disable someone, check People for invitations that they sent. People says "invited" even if the mail never arrived or its link can't work, so invite again anyone who can't get in.
- A demoted instructor may work on any open exercise, for full credit and a place, and may already know its break. A demotion doesn't erase their unsaved edits, which may show it.
- A copy keeps its original's break, so move it. You're warned before you open a draft that has the same point names and break as an open or closed exercise. Deleting an exercise ends the warning about its break.
- To grade choices and not luck, set "Ranked by" to Method before you open the exercise. The best choices depend only on the costs, and a review gives some away. There's no warning of that, so change a copy's costs as well as its break.
- Par depends on where the break is, so don't read it out from your card. A trainee's card has no par or minutes lost until their review.
- The points on a line need different names. Case, spaces at either end, zero-width characters and soft hyphens are ignored, and any run of white space counts as one space. Other look-alikes, such as O and 0, count as different, so avoid those yourself.

## Other known limits
- The editor's drawing can stop scrolling to follow the break once a point is removed from a long line.
- A long name doesn't wrap in the standings, so the figures there may need a sideways scroll.
- A trainee's name or a point's can be invisible, as a lone soft hyphen is. A point can also be called "Exchange" or "House".
- Opening a draft uses what's saved, and doesn't warn its instructor of their unsaved edits.

## What's proved and what's only tested
A proved rule holds for every input, and a tested one has only been tried on some. In short:
- **It's proved** that every saved test has the true result, and that the server never takes back a test or a diagnosis. It's proved that credit, minutes spent and places follow from what's saved. It's also proved that listing, viewing, testing and diagnosing tell a trainee nothing about a draft or another trainee's work. Until their review, those tell them only which side of each tested point the break is on.
- **It's only tested** that the best plan really is the best, which par and minutes lost rely on. So are most things about accounts, that instructors get what they ask for, and everything on the page.

The rest of this section gives the details, and every gap that's known.

### What's proved
These rules are about the server. Nothing on the page is proved. "Where the proofs stop", below, has the gaps that several rules share.

Whatever the server saves (src/state.stet and src/rules.stet):
- Only an instructor changes an exercise. It has one break, and never goes back a stage, as from closed to open. Once it's opened, its line, costs, break and ranking stay as they are.
- A saved test has a tone if its point is before the break, and none if it's after.
- A trainee adds only to their own work, and only while the exercise is open. They can't test a point twice.
- No test or diagnosis is changed or removed, and no test follows a diagnosis.
- A diagnosis names a stretch that's on its line.
- Only an admin changes who may join. While it's by invitation, only an instructor or an admin adds a new person's name. That no account is made without a name, and that a refused visitor is mailed no code, are only tested.

Testing and diagnosing (src/fieldwork.stet):
- A trainee who hasn't diagnosed can test any untested point on an open exercise, or name any of its stretches. Every other test or diagnosis is refused.
- What's saved is the point or the stretch that they asked for, and no other work changes.

Minutes lost (src/losses.stet and src/par.stet). A point's *outlook* is its cost, plus the fewest minutes that are then needed, on average, to find the break. The stretches that are still possible count as equally likely.
- A test loses the gap between its point's outlook and the best one on offer, rounded up to a tenth of a minute. That's never negative, and it's 0.0 exactly when a test was needed and no other point was better.
- A test that told nothing new, because earlier tests had settled its result, loses its whole cost.
- The point that a review calls best has the best outlook. A tie goes to the more even split, and then to the point nearer the exchange. No point is best exactly when one stretch was left.
- Luck plays no part. The same point after the same readings gets the same loss and best point, whatever its result.

What a trainee is sent. This and the results are checked against src/record.stet, a separate statement of what the saved work earns.
- Their list has every open or closed exercise and no draft, and they can look at just those.
- While they work, they get that exercise's points, costs and ranking, and their own readings.
- They get their review exactly when they've diagnosed or the exercise has closed. They never get the instructors' screen for it, which has the comparison and the costliest choices.
- A review has the true break, and each test once, in order. With each test come the stretches that were possible before and after it, its loss and the best point.
- Their card has par exactly when they have their review, and an instructor's always has it.
- Under Minutes spent, their card has minutes over or under par exactly when they have full credit. Under Method, it has minutes lost exactly when they've started and have their review.

The results, in a review, on a card, in the comparison and in the standings:
- A trainee gets full credit exactly when they named the break and their own tests leave no other stretch.
- Their minutes spent are the sum of their tested points' costs, and their minutes lost are the sum of their tests' losses. A test counts as nothing new exactly when an earlier one had settled its result.
- An exercise has the same par in all four.
- The comparison has everyone who started, once, grouped by outcome. Within a group, fewer minutes come first: those spent or, under Method, those lost. The order of the groups is only tested, and so is the alphabetical order of ties, here and in the standings.
- Full credit gets a place, and nothing else does. Fewer of those minutes get a better place, and equal ones share it. Under Method, full credit with nothing lost is in first place.
- The standings have everyone who started, once, by full credits and then by "Behind the plan". Their figures add up all of the exercises, though time spent, par and "Behind the plan" count only those with full credit.
- Instructors get each trainee's work under that trainee's own name.

Three aids for instructors, each proved in part:
- The costliest choices (src/debrief.stet). From a set of tests, up to three different choices are picked, each with its true count and total loss, greatest first. None is a best choice, and any other is left out only for three that lost at least as much. Gathering the class's tests, ordering ties and passing the list to the screen are only tested.
- The warning about a known break (src/authoring.stet). The server names another open or closed exercise with the same point names and break exactly when there is one. Deciding whether two names are the same is only tested.
- The break in two instructors' edits (share/placing.stet). Given that both had it between the same two points, and that those are still neighbors, that stretch is picked. Noting where each had it, saving the stretch that's picked, and every other case are only tested.

What's hidden from a trainee (src/secrecy.stet). This covers four calls, with their refusals: the list, an exercise's screen, a test and a diagnosis.
- Their replies tell nothing about a draft, or about another trainee's work.
- Until the trainee diagnoses or the exercise closes, they learn only which side of each tested point the break is on.
- A diagnosis uncovers only that exercise's break. A refused test or diagnosis uncovers nothing.

### Where the proofs stop
- **That par is right is only tested.** So minutes over or under par, "Behind the plan" and the order of the standings are proved only if par is right.
- **That outlooks use the fewest minutes that any plan needs is only tested.** Every loss and best point relies on that.
- **That instructors get what they ask for is only tested.** The proofs would still pass if the standings were always refused, or if a draft were saved, or shown to its instructors, with the wrong break.
- **A new call could leak a secret.** The compiler checks that only the functions listed in src/main.stet read a break or a trainee's work, or work out the best plan. But any code can still count those records, or compare one with a guess, and an instructor's call could copy the break into something that trainees see. Only the tests would catch those.
- The proofs trust Stet's store and its sign-in, and take the caller's role as given. They say nothing about timing, or a call that panics.

### What's checked as it runs
- That only an instructor sets someone else's name. This isn't proved, and is checked at each change, as the proved rules on saved data also are.
- The limits on titles, names, costs and a line's length, as each request is read.
- Rows that another release saved. A release won't start unless each line has one break, each reading is true, no point is charged twice and each diagnosis is on its line.

### What's only tested
- That the running server gives away no break, draft, email address or other trainee's test through any call, by playing a scene twice with different secrets. That leaves out choosing a password, which those tests can't make up.
- That a working trainee's page receives no loss or best point, on any screen.
- That the server agrees with a plain model, and doesn't panic, over made-up lessons (src/record.tests). That includes the counts of who has started, who has diagnosed and who tested each point.
- That an instructor's proper call is accepted and saves what was asked, and that a refusal says why.
- That saved work lasts through a change of role, and that a demoted instructor loses sight of what's hidden. That holds for a call that's on its way, too. Everything else about accounts is only tested too.
- That a line is refused just when two of its names read the same, and that an older line with such names keeps working.
- That par comes from the best plan, and that the outlooks in src/record.stet are the fewest minutes that any plan needs. Both are tried against every possible plan, for lines of up to seven points.
- That a break is saved only where an instructor put it or a stopped save showed it, over made-up pairs of edits. It's the page that stops such a save.
- That saving or canceling erases an editor's typing from the device, and that every form's refusal comes into sight on a phone (src/refusals.tests).
- Everything on the page, including the quickest and average times and a trainee's running total, which it works out itself. That also covers keeping an unsaved line, drawing one that two instructors have changed, where a drawing is scrolled to, what fits in a narrow window, and which address goes with which trainee.
- Calls made at once, screens that are out of date, lost replies, crashes and restarts.

## Changing it
NOTES.md has the rules, and AGENTS.md says where things go. In the code, start at src/search.stet, src/losses.stet, src/state.stet and src/access.stet. The page is in site/.

`stet run --watch` follows your edits. It and the tests need Node 22.15 or later, and the page's tests need Chromium too. After a change, run `stet prove --thorough` and `stet test --thorough --scripts`, and `stet accept` if a saved type has changed. src/walkthrough.tests plays the example above.

### Ready-made parts
The page uses Stet's look, data_table, sortable, dialog, menus, tooltips, avatar and icons. It leaves two where they might have fitted:
- zoomable, for a long line. That would shrink the names and buttons to fit, so the line scrolls sideways instead, and runs downward on a phone.
- data_table, for a trainee's tests and for People. The tests only make sense in the order that they were made, so they're a numbered list. People is a plain list too.

## Putting it online
Stet's pages are experimental, and `stet doc KNOWN.pages` lists their known bugs.

For a hosting service, run `stet release --verify --target x86_64-linux-gnu` and then `stet deploy docker`, which adds a Dockerfile and out/backup. Ship everything in out/, and give it these settings. `stet doc DEPLOY BACKUPS` has the rest.
- HOST=0.0.0.0 serves other machines, and PORT is 8080 by default. HOSTS lists the names that people call it by, separated by commas, such as training.example.com or a router's nas.lan or nas.fritz.box. The server refuses any other, apart from an address or a local name such as localhost.
- STET_BEHIND_PROXY=https says that a proxy in front of it handles TLS. With no proxy, as on a local network, set it to `none`. Passwords and cookies then travel unencrypted.
- DATA is the folder that it saves in, which has to be on a disk that lasts. After the first start, set DATA_THERE=1, so that it won't start empty if that disk is missing. Back it up with `out/backup --from FOLDER --to NEW_FOLDER`, and never with cp.
- ADMIN_EMAIL and ADMIN_PASSWORD add an admin. Use an address that's yours, since its mail can reset the password. If no admin can sign in, a new address adds another.
- SMTP is the mail relay's HOST:PORT, and SMTP_LOGIN is user:password@HOST if it needs a login. MAIL_FROM is the sender's address, and SITE_URL is where a mail's links lead.
