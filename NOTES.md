# Notes

## Open questions
- **What does a right answer earn if the tests didn't settle it?** The brief only rules out full credit. Here it's marked as a lucky guess, which ranks below every full credit and above a wrong answer.
- **May anyone create an account?** Today they may, and start as a trainee. So someone can scout a line from a second account, and take first place from their own. The instructor sees that account in the results, but under any name that it chose. For a graded course, turn that off in share/joining.stet, and invite each trainee.
- **Should the break stay hidden until the exercise closes?** Today any diagnosis shows it, even a wrong one with no tests, while others are still working. Whoever is told it gets full credit from the two points beside it. Holding reviews until the close would end that free look, and delay everyone's feedback.
- **Can the two ends be tested?** Not here. The exchange is known to have a tone, and the house is known to have none, since that's the fault that was reported.
- **What if an instructor becomes a trainee?** They may have seen the open exercises' breaks, and can still work on them, for full credit and first place. The alternative is to save who has been an instructor, and keep them off the exercises that were there then. A trainee who becomes an instructor keeps their past results.
- **How are two trainees with one name told apart?** Today they aren't: the comparison, the standings and the reviews show only a name, which can't be changed once they've joined. They could show instructors the email address too.
- **Should the break follow its points when two instructors edit one draft?** Today it's kept as a letter. So if each removes a point before it, it ends up one stretch nearer the house. The second save is stopped once, with the new place shown. The alternative is to refuse such a merge.
- **Is there more than one class?** Here there's one. Every instructor shares its exercises and sees all of its trainees.

## Rules that always hold
Who may see and do what:
- A visitor sees only the forms for signing in, joining and choosing a password.
- A trainee sees the exercises that have been opened, and their own work on them. They never see a draft.
- A trainee never sees another trainee's tests, minutes or diagnosis, or whether they have any.
- A trainee isn't shown the break until they've named a stretch, or the exercise has closed. A refused test or diagnosis tells them nothing about it.
- Only an instructor lays out, changes, opens, closes or deletes an exercise. Instructors see every break and everyone's work, so they can't test or diagnose.
- An admin is an instructor who also gives out roles.
- A call goes by the role that its caller has once all of it has arrived.

The line:
- Every line has exactly one break, on one of its stretches.
- Points before the break always have a tone, and points after it never do.
- Once an exercise is open, its line, its costs and its break never change.
- An exercise goes from draft to open to closed, and never back.

A trainee's work:
- Nobody tests or diagnoses in someone else's name, or on an exercise that isn't open.
- A test can't be taken back, by anyone.
- Nobody is charged twice for the same point.
- A diagnosis names one of its line's stretches.
- A diagnosis is final, and no test comes after it.
- A diagnosis earns full credit only when the trainee's own tests leave one possible stretch, and they name it.
- A trainee's minutes are the sum of their tested points' costs, on every screen.

## Other rules
- A line has 1 to 20 test points, and each costs 1 to 480 whole minutes, whatever was tested before it.
- While they work, a trainee sees their readings, but not which stretches are left. Working that out is the exercise.
- A test told them nothing new if their earlier tests had already settled its result. Its minutes still count.
- Par is what the best plan spends on this break. That plan has the fewest minutes on average over all the stretches, so luck can beat par. Where two tests are equally good, it takes the one that splits the line more evenly.
- The points on a line need different names. Case and spaces at either end make no difference, but a doubled space or an invisible character does.
- An exercise can be deleted only until a trainee has tested or diagnosed on it. Each trainee gets one attempt, so to run it again, make a copy. A copy has the same break until it's moved.
- In the comparison, only full credit gets a place, or counts toward the quickest and the average time. Equal minutes share a place.
- Standings go by the number of full credits, and then by the minutes against par on those exercises.
- Someone who is promoted, demoted or disabled stays in the comparison and the standings, with their place.
- What's unsaved in the editor is kept on that device, and comes back when the editor is opened again. It holds the break, so it's erased when its instructor saves, cancels or signs out.
