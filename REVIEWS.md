# Reviews
The bugs below have been fixed, apart from the drawing that stops following the break. NOTES.md gives that as a known limit, and has the owner's answers to the questions.

## 2027-01-08, of b81e81e
Four small bugs, all on instructors' screens. I found no wrong credit, minutes, par or place, no leak to a trainee, no lost test and no panic.

Mill Lane below has points P1 to P5, and its break in D, between P3 and P4.

### What I tried
All of this was on the built server, with Chromium for the page.
- 150 random lines of 1 to 20 points, many with tied costs, and 8 trainees working at once (4,000 tests). Cards, par, losses, places, costliest choices and standings matched a separate model.
- A visitor and a trainee on the instructors' calls, bad numbers and ids, one test sent 20 times at once, six diagnoses at once, and inviting or joining with an address that's taken.
- Double clicks, Back or a close while a question is up, two people sharing one browser, a demotion with the break on screen, and tests made while the server was down.
- Over 50 random sessions in the editor, with reloads. Also 14 pairs of edits by two instructors, each with the editor kept open, and with it left and reopened.
- A kill and a restart, a second server on the same data, data behind a link, and a data file cut short, which it refuses to start on.
- Odd and overlong names, and windows from 320 to 1280 pixels wide. With 200 lines of 20 points and 40 trainees, the list, the standings and a comparison each took under 40 ms.

### Bugs, worst first
1. **A colleague's break is moved by a save that isn't stopped.**
   - Input: Ines edits the draft Mill Lane, removes P4, and goes to Exercises without saving. Omar moves the break to E, between P4 and P5, and saves. Ines reopens the editor, and presses Save draft.
   - Right: her save is stopped once, with the new place shown. NOTES.md says so for two instructors' edits that meet, and it is stopped if she never leaves the editor.
   - Seen: the first press saves the break "between P5 and the house", where neither of them put it. The editor draws it there, but its only notice is "You typed this earlier, and it hasn't been saved." Nothing says that Omar changed anything.
2. **An unsaved break stays on the device after Save or Cancel.**
   - Input: Ines edits the draft Mill Lane, chooses stretch A, sets P1 to 99 minutes, and goes to Exercises. Omar removes P1, and saves. Ines reopens the editor, which lists her edits under "These couldn't be put back". She presses Cancel, or chooses A again and presses Save draft.
   - Right: those edits are erased. NOTES.md says that what's unsaved "holds the break, so it's erased when its instructor saves, cancels or signs out".
   - Seen: after either button, the browser's localStorage still has "It's hidden in stretch A, between the exchange and P1.", and the editor shows that each time it's opened. After the save, that's the real break. Signing out does erase it.
3. **The editor's drawing stops following the break, though nobody has scrolled it.**
   - Input: in a window 1280 pixels wide, edit a draft that has 20 points and its break in R. Remove point 20, and then press "Pick at random" a few times.
   - Right: the break stays in sight. NOTES.md says that "the drawing follows, until its reader has scrolled it", and it does if no point was removed.
   - Seen: the drawing stayed at the house's end, with the break out of sight in C, E and G.
4. **Trainees who tie aren't in alphabetical order.**
   - Input: ann, Bob, de Vries, Émile and Zed each test P4, P2 and P3 on Mill Lane, and name D.
   - Right: that order. NOTES.md says that the comparison goes "then by name", and pressing its Trainee heading gives that order.
   - Seen: Bob, Zed, ann, de Vries, Émile, in both the comparison and the standings. Their places are right.

### For the owner to decide
I tried each of these, and none breaks a rule.
- **Deleting an exercise ends the warning about its break.** Close one that nobody has started, and every trainee is shown its break. Copy it and delete the original, and the copy opens with no warning. Should the warning outlast the original?
- **A long name pushes the standings' figures out of sight,** so that they need a sideways scroll. A name of 49 characters hides "Behind the plan" at 800 pixels, and 100 wide letters hide every figure at 1280. Trainees who join choose their own names. Should names wrap there, as they do in the comparison?
- **A name can be invisible.** A lone soft hyphen is accepted as a trainee's name or a point's. A point can also be called "Exchange" or "House". Should those be refused?
- **A trainee's card has no par until their review,** though the ticket asks for it on every card. Par would give away part of the break, so I'd keep that. It's the open question in NOTES.md.
- **Three ways to first place that NOTES.md already allows still work.** While anyone may join, which is how a server starts, a second account at ann+2@example.com can diagnose blindly and see the break. A demoted instructor can use a break that they've seen. On a Method copy with the same costs, a trainee can repeat the plan from their earlier review, and lose 0.0.

## 2027-01-08, a second review, of b8477bc
Two more small bugs, both in the editor. The code hasn't changed since the review above, so I looked where it didn't, and didn't retry its bugs. I found no way to gain a role, no lost test, no leak between accounts and no panic.

### What I tried
All of this was on the built server, with Chromium for the page.
- Accounts: invitations that were repeated, withdrawn, disabled or used twice, an instructor acting on an invited admin, and two admins demoting each other at once, 30 times. Also joining, resetting and changing a password, odd addresses, and an ADMIN_EMAIL that's already taken.
- A mail relay that refuses, defers, hangs or is down, with a restart while mail was waiting. The good mail all arrived, once.
- An upgrade from the release before 1b88620, with pages left open, an unused invitation, and a line whose names now count as the same.
- Signing out with other tabs open or the server down, a session that ends during an edit, and nine tabs at once.
- Tests and a diagnosis made offline, edits during a slow save, a held Enter key, and jumping between exercises by the browser's history.
- Reordering points, templates, odd minutes, "Keep mine" and "Use theirs", and a draft that's changed, opened or deleted under another instructor.
- Sorting by every column, paging and searching, with over 25 trainees. Also right-to-left and HTML-like names, dark mode, and a 20-point review on a phone.
- 100 trainees, 150 lines of 20 points and 60,000 tests. The lists took under 50 ms, a test took under 10 ms with 80 trainees' lists kept live, and a restart took 0.3 s.

I couldn't try a backup, since `stet deploy docker` doesn't run with this copy of Stet.

### Bugs, worst first
1. **"Use theirs" moves a break that neither instructor moved.**
   - Input: Ines and Omar both edit the draft Mill Lane. Ines removes P2. Omar sets P2 to 9 minutes, and saves. Ines presses Save draft, is told that P2 has changed, presses "Use theirs", and saves again.
   - Right: Omar's line, with the break still between P3 and P4, where both of them had it. NOTES.md does let a break keep its letter when edits meet, but then the save is stopped "with the new place shown". This stop shows "between P3 and P4".
   - Seen: P2 comes back, and the break is saved "between P2 and P3". The editor redraws it after "Use theirs", but there's no notice and no further stop.
2. **On a phone, the reason for a refused save is behind the navigation bar.**
   - Input: on a screen of 390 by 844, edit the draft Mill Lane, and rename P2 to P1. Scroll until Save draft is just above the bar, and tap it.
   - Right: "Give each point a different name…" comes into sight, as it does at 1280 pixels wide, and as "Enter 1 to 480 minutes." does on the phone.
   - Seen: only a pink edge shows, with no words, however often it's tapped. She has to scroll further to learn that nothing was saved. When two instructors change P1's minutes, that refusal is partly covered too, and its "Keep mine" and "Use theirs" stay a screen above.

### For the owner to decide
I tried each of these too.
- **An admin's invitations outlast them.** One admin invites a new admin, and is then disabled. The link still works, and gives an admin's account. People does list it as invited. Should disabling someone end the invitations that they sent?
- **People says "invited" when no link can work.** That's so if the relay refused the mail, which only the server's log tells, or if the person was disabled and then enabled. Should it say to invite them again?
- **A demoted instructor's unsaved edit still shows the break.** Ines removes a point from a draft, leaves without saving, and is demoted. The exercise is opened, and she goes back to the editor's address. Under the refusal is "It's hidden in stretch C, between P3 and P4.", and those are the right points. NOTES.md accepts that she may know it. Should a demotion erase her edits?
- **Unsaved edits are also erased when a session ends,** as after a password change on another device, if the page is reloaded before signing in again. A notice says that a change may not have been saved. That protects the break, but NOTES.md lists only saving, canceling and signing out.
- **"Open this exercise?" doesn't mention its instructor's unsaved edits.** Ines moves a draft's break, leaves without saving, and opens the draft. It opens for good with the old break, which its screen does show. Should she be warned?
