# Notes

## Open questions
None. The owner has settled the earlier ones, and the reviews', as the rules below have them.

## Rules that always hold
Who may see and do what:
- A visitor sees only the forms for signing in, joining and choosing a password, and whether anyone may join.
- While joining is by invitation, no visitor can make an account without one, even with a code that was mailed earlier. Only an admin changes that choice.
- A trainee is never sent anyone else's email address.
- A trainee sees the exercises that have been opened, and their own work on them. They never see a draft.
- A trainee never sees another trainee's tests, minutes or diagnosis, or whether they have any.
- A trainee isn't shown the break until they've named a stretch, or the exercise has closed. A refused test or diagnosis tells them nothing about it.
- A trainee is sent no par, loss or best point for an exercise until their review, and is never sent its costliest choices.
- Nothing on a working trainee's screen, including where the drawing is scrolled to, tells more about the break than their own tests do.
- Only an instructor lays out, changes, opens, closes or deletes an exercise. Instructors see every break and everyone's work, so they can't test or diagnose.
- An admin is an instructor who also gives out roles.
- A call goes by the role that its caller has once all of it has arrived.
- After Save draft succeeds, or after Cancel, the device keeps nothing that was typed in that editor.

The line:
- Every line has exactly one break, on one of its stretches.
- Points before the break always have a tone, and points after it never do.
- A break is never saved where neither instructor put it, unless a stopped save has first shown that place. That holds whether or not the editor was left, and after "Keep mine" or "Use theirs".
- Once an exercise is open, its line, its costs, its break and its ranking never change.
- An exercise goes from draft to open to closed, and never back.

A trainee's work:
- Nobody tests or diagnoses in someone else's name, or on an exercise that isn't open.
- A test can't be taken back, by anyone.
- Nobody is charged twice for the same point.
- A diagnosis names one of its line's stretches.
- A diagnosis is final, and no test comes after it.
- A diagnosis earns full credit only when the trainee's own tests leave one possible stretch, and they name it.
- A trainee's minutes are the sum of their tested points' costs, on every screen.
- Any par, minutes spent or minutes lost on a card is the same as in that exercise's review and comparison.
- A test's loss depends only on the line's costs and that trainee's earlier readings, never on its own result. It's 0.0 exactly when no choice was better.
- A name never affects a place, and orders only those who are otherwise tied.
- Under Method, full credit from best choices alone takes first place, wherever the break is.

## Other rules
- There's one class. Every instructor shares its exercises and sees all of its trainees.
- A server starts at "Anyone may join". An admin's choice on People takes effect at once, and lasts through a restart. Instructors see it there too.
- While it's "By invitation only", the sign-in screen says so, and doesn't offer joining. An attempt is refused with "You need an invitation to join.", and mails no code. Someone who is partway through the form keeps it, and is refused when they send it.
- Existing accounts, invitations, password resets and a new ADMIN_EMAIL work under either choice.
- An invitation outlasts its sender's account, even one for a new admin. People says "invited" until it's accepted, whether or not its mail arrived or its link still works.
- A line has 1 to 20 test points, and each costs 1 to 480 whole minutes, whatever was tested before it.
- The two ends can't be tested. The exchange is known to have a tone, and the house to have none.
- While they work, a trainee sees their readings, but not which stretches are left. Working that out is the exercise.
- A review comes as soon as its trainee diagnoses, and shows the break even after a wrong answer with no tests. With joining closed, that look costs their only attempt.
- A right answer that the tests didn't settle is a lucky guess. It gets no place, and ranks below every full credit and above a wrong answer.
- A drawing that marks the break opens scrolled sideways to it. If a draft's break moves, the drawing follows, until its reader has scrolled it. After that, only they move it. A working trainee's drawing opens at the exchange. Known limit: the editor's drawing can stop following the break once a point is removed from a long line.
- On a phone, each person's buttons on People are together under their name.
- On any form, a refused save's reason is scrolled into sight, clear of both bars. If several fields are refused, that's the first one's. The editor's questions about clashing edits come with the reason, under Save draft.
- The page never scrolls down to the break, even where that's out of sight, as on a phone.
- A test told them nothing new if their earlier tests had already settled its result. Its minutes still count.
- Par is what the best plan spends on this break. That plan has the fewest minutes on average over all the stretches, so luck can beat par. Where two tests are equally good, it takes the one that splits the line more evenly, and then the one nearer the exchange.
- Take the stretches that were possible just before a test as equally likely. A point's outlook is its cost, plus the fewest minutes on average that are then needed to leave one stretch. The test loses its point's outlook less the best outlook on offer. So one that told nothing new loses its whole cost, even when only one stretch was left.
- Each test's loss is rounded up to a tenth of a minute, and shown with one decimal. Every total adds up those rounded losses.
- In a review, a test that lost 0.0 says "Best choice", even where par took another point. Any other says what it lost, and which point par would take with those stretches left, or "No test was needed" if only one was. That goes for old and unfinished reviews, and for an instructor's look at a search in progress.
- An exercise is ranked by "Minutes spent" or by "Method". It starts at "Minutes spent", as does one that was saved before there was a choice, and a copy keeps the choice.
- Everyone sees the ranking on the exercise's screen. Under Method, a working trainee is told that their choices count, and not their luck.
- A card on the Exercises list shows par beside the number of test points, under either ranking. An instructor's always does, and a draft's par follows its saved line and break. A trainee's does once they have their review, even if they never started.
- A trainee's card has no par, minutes lost or figure in their place before their review. The best plan's average would be mistaken for par.
- Under Minutes spent, a trainee's card with full credit also says "8 min under", "On par" or "12 min over", as the standings do. No other outcome is measured against par.
- Under Method, a trainee's card shows their minutes lost beside their minutes spent, whatever the outcome, once they have their review. A card that says "Not started" has neither figure.
- The points on a line need different names. Case, spaces at either end, zero-width characters and soft hyphens make no difference, and any run of white space counts as one space.
- A trainee's name or a point's may be invisible, as a lone soft hyphen is, and a point may be called "Exchange" or "House".
- A line that was saved with names that now count as the same can still be opened, worked and reviewed. An edit or a copy of it is saved only once they've been renamed.
- An exercise can be deleted only until a trainee has tested or diagnosed on it. Each trainee gets one attempt, so to run it again, make a copy. A copy has the same break until it's moved.
- If a draft has the same point names, in the same order, and the same break as an open or closed exercise, "Open this exercise?" warns of that, and names one such exercise. Names are compared as they are within a line. Titles, reports, kinds, costs and rankings make no difference, and the instructor may still open it. Deleting an exercise ends the warning about its break.
- Opening a draft uses what's saved, and doesn't warn of its instructor's unsaved edits.
- A Method exercise doesn't warn that trainees may know its best plan. Remembering good choices is part of learning the method.
- When two instructors' edits meet, the break goes by whoever moved it, and stays between the same two points. If they gave it different new letters, the editor asks whose to keep. A point that "Use theirs" brings back into its stretch leaves it where the colleague has it.
- If its two points are no longer neighbors, the break stays beside the one that was nearer the exchange, or else beside the other. With neither left it keeps its letter, and the editor asks for it again if the line is too short for that.
- A save is stopped once for any change that a colleague makes while the editor is open. An edit that was left is stopped only if both changed the same thing, if the break is now where neither put it, or if the colleague has saved it between other points and it won't stay there. A stopped save says where the break will be.
- The comparison shows minutes lost beside time spent. It goes by outcome, then by minutes spent or, under Method, by minutes lost, and then by name.
- The comparison's bars and their key are shown together, and both are left out wherever the bars don't fit. That's in a window under 992 pixels wide, at the usual text size. A long name wraps to make room.
- In the comparison, only full credit gets a place, or counts toward the quickest and the average time. Equal minutes share a place. Under Method, equal losses do, whatever the minutes spent.
- An instructor's screen for an open or closed exercise lists its three costliest choices, live, under either ranking. A choice is one point, tested with the same stretches still possible. Everyone's tests count, whatever their outcome, and best choices are left out.
- The choice with the greatest total loss comes first. Ties go to the point nearer the exchange, and then by the first and the last possible stretch in the same way.
- Standings go by the number of full credits, and then by "Behind the plan". Over a trainee's full credits, that adds minutes lost on Method exercises and minutes against par on the others, so it can be negative. It's blank with no full credit. A long name there doesn't wrap, so the figures may need a sideways scroll.
- In both tables, those who tie go alphabetically, whatever the case and accents. Numbers in a name go by their value, and names that are then equal go by who joined first.
- Someone who is promoted, demoted or disabled stays in the comparison and the standings, with their place.
- The comparison, the standings and an instructor's look at a review show each trainee's email address with their name, even if they've since been promoted or disabled. It has no part in the order.
- A demoted instructor may work on any open exercise, for full credit and a place, though they may know its break. A demotion doesn't erase their unsaved edits, which may show it.
- What's unsaved in the editor is kept on that device, and comes back when the editor is opened again. It holds the break, so it's erased when its instructor saves, cancels or signs out, and when their session ends.
- Saving or canceling also erases the edits that the editor only lists, from a closed tab or that couldn't be put back. Edits to other drafts stay, and so does an editor that's still open in another tab.
