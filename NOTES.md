# Notes

## Rules that always hold
Who may see and do what:
- A visitor sees only the forms for signing in, joining and choosing a password, and whether anyone may join.
- While joining is by invitation, no visitor can make an account without one, even with a code that was mailed earlier. Only an admin changes that choice.
- A trainee sees the exercises that have been opened, and their own work on them. They're never sent a draft, anyone else's email address, the costliest choices, or another trainee's tests, minutes or diagnosis, or whether they have any.
- A trainee is sent no break, par, loss or best point for an exercise until they've named a stretch, or it has closed. Until then nothing tells them more about the break than their own tests do, not even a refusal or where the drawing is scrolled to.
- Only an instructor lays out, changes, opens, closes or deletes an exercise. Instructors see every break and everyone's work, so they can't test or diagnose. An admin is an instructor who also gives out roles.
- A call goes by the role that its caller has once all of it has arrived.
- After Save draft succeeds, or after Cancel, the device keeps nothing that was typed in that editor.

The line:
- Every line has exactly one break, on one of its stretches. Points before it always have a tone, and points after it never do.
- A break is never saved where neither instructor put it, unless a stopped save has first shown that place. That holds whether or not the editor was left, and after "Keep mine" or "Use theirs".
- An exercise goes from draft to open to closed, and never back. Once it's open, its line, its costs, its break and its ranking never change.

A trainee's work:
- Nobody tests or diagnoses in someone else's name, or on an exercise that isn't open.
- A test can't be taken back, by anyone, and nobody is charged twice for the same point.
- A diagnosis names one of its line's stretches. It's final, and no test comes after it.
- A diagnosis earns full credit only when the trainee's own tests leave one possible stretch, and they name it.
- A trainee's minutes are the sum of their tested points' costs, on every screen. Any par, minutes spent or minutes lost on a card is the same as in that exercise's review and comparison.
- A test's loss depends only on the line's costs and that trainee's earlier readings, never on its own result. It's 0.0 exactly when no choice was better.
- A name never affects a place, and orders only those who are otherwise tied.
- Under Method, full credit from best choices alone takes first place, wherever the break is.

## Other rules
SPEC.md and README.md give the rest, and README.md has the known limits.

People:
- There's one class. Every instructor shares its exercises and sees all of its trainees.
- An admin's choice of who may join takes effect at once and lasts through a restart, and instructors see it on People. While it's "By invitation only", the sign-in screen says so, and doesn't offer joining. An attempt is refused with "You need an invitation to join.", and mails no code. Someone who is partway through the form keeps it, and is refused when they send it.
- Someone who is promoted, demoted or disabled stays in the comparison and the standings, with their place. Those tables and an instructor's look at a review still show their email address.

Laying out an exercise:
- A line has 1 to 20 test points, and each costs 1 to 480 whole minutes, whatever was tested before it. The two ends can't be tested: the exchange is known to have a tone, and the house to have none.
- An exercise starts out ranked by "Minutes spent", as is one that was saved before there was a choice, and a copy keeps its original's ranking. Everyone sees the ranking on the exercise's screen. Under Method, a working trainee is told that their choices count, and not their luck.
- A line that was saved with point names that now count as the same can still be opened, worked and reviewed. An edit or a copy of it is saved only once they've been renamed.
- An exercise can be deleted only until a trainee has tested or diagnosed on it. Each trainee gets one attempt, so to run it again, make a copy.
- The warning about a known break names one exercise that has it, and the instructor may still open the draft. Point names have to be in the same order, and are compared as they are within a line. Titles, reports, kinds, costs and rankings make no difference.
- When two instructors' edits meet, the break goes by whoever moved it, and stays between the same two points. If they gave it different new letters, the editor asks whose to keep. A point that "Use theirs" brings back into its stretch leaves it where the colleague has it. If its two points are no longer neighbors, it stays beside the one that was nearer the exchange, or else beside the other. With neither left it keeps its letter, and the editor asks for it again if the line is too short for that.
- A save is stopped once for any change that a colleague makes while the editor is open. An edit that was left is stopped only if both changed the same thing, if the break is now where neither put it, or if the colleague has saved it between other points and it won't stay there. A stopped save says where the break will be, and asks its questions, under Save draft.
- An unsaved edit is kept on its device, and comes back when the editor is opened again. It holds the break, so it's erased when its instructor saves, cancels or signs out, and when their session ends. Saving or canceling also erases the edits that the editor only lists, from a closed tab or that couldn't be put back. Edits to other drafts stay, and so does an editor that's still open in another tab.

Searches and results:
- While they work, a trainee sees their readings, but not which stretches are left. Working that out is the exercise.
- In a review, a test that lost 0.0 says "Best choice", even where par took another point. Any other says what it lost, to one decimal, and which point par would take with those stretches left, or "No test was needed" if only one was. That goes for unfinished reviews too, and for an instructor's look at a search in progress.
- A card shows par beside the number of test points, and a draft's par follows its saved line and break. Before their review, a trainee's card has no other figure in par's place, since the best plan's average would be mistaken for it. Minutes against par read "8 min under", "On par" or "12 min over", as in the standings. A card that says "Not started" has no minutes spent or lost.
- A right answer that the tests didn't settle is a lucky guess, which ranks below every full credit and above a wrong answer. Only full credit counts toward the comparison's quickest and average times.
- The three costliest choices are listed live, for an open or closed exercise, under either ranking. A choice is one point, tested with the same stretches still possible, and everyone's tests count, whatever their outcome. Ties go to the point nearer the exchange, and then by the first and the last possible stretch in the same way.
- "Behind the plan" adds up a trainee's minutes lost on Method exercises and their minutes against par on the others, so it can be negative. It's blank with no full credit.
- In the comparison and the standings, those who tie go alphabetically, whatever the case and accents. Numbers in a name go by their value. Names that are then equal go by who joined first, and not by email address.

What's in sight:
- A drawing that marks the break opens scrolled sideways to it, though the page never scrolls down to it. If a draft's break moves, the drawing follows, until its reader has scrolled it. A working trainee's drawing opens at the exchange.
- On any form, a refused save's reason is scrolled into sight, clear of both bars. If several fields are refused, that's the first one's.
- The comparison's bars and their key are shown together, and both are left out wherever the bars don't fit. That's in a window under 992 pixels wide, at the usual text size. A long name there wraps to make room.
- On a phone, each person's buttons on People are together under their name.
