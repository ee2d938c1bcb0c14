# Notes

## Open questions about the spec
1. **Should long names be kept off each other?** A name is never cut off by the drawing's edge, but a word of more than about 12 capitals is wider than a column, so it can run into a neighbor's name or symbol. The instructor sees that in the editor, and can move the junction. The alternatives are to refuse to open such a system, or to squeeze the name.

## Rules that must always hold

### Marking
- A plan passes exactly when no open route joins a source to the pump, and an open route joins each piece of essential equipment to some source. There's no model answer.
- The result that's saved with an attempt is the one that its plan earns.
- A route that a trainee is shown is really open, and a plan that leaves one open is shown at least one.
- Unless one route has been chosen, a pipe is traced exactly when it's on an open route to the pump. That goes for old attempts and an instructor's trial too.

### Exercises
- Only an instructor can add, change or delete an exercise.
- Once someone has attempted an exercise, its title, its brief and its pipe system never change, and it can't be deleted or hidden.
- A trainee can't tell that a draft exists.
- Trainees are never set an exercise that can't be passed.
- A plan is never marked against a system other than the one that the trainee was looking at.

### Attempts and comments
- A trainee sees only their own attempts, the comments on those, and figures that count those.
- Only a trainee can make an attempt, in their own name, and while the exercise is open.
- An attempt is never changed or deleted.
- Each trainee's attempts at an exercise are numbered 1, 2, 3, with no gaps.
- No trainee adds more than 100 attempts to an exercise, so one account can't fill the server. To give someone more, an instructor opens a copy.
- A saved plan holds just the valves that were ticked, and they're working valves of its own system.
- Only an instructor can comment, and in their own name. Nobody can reword a comment, and only its author can delete it.

### Accounts
- Nobody can make an account for themselves. One comes only from an invitation, or from the server's admin settings.
- The app never gives a trainee the email address of another account. What an instructor types in a name, a brief or a comment is shown as they typed it.

### Who may see and do what
A server is one school. Its instructors share all of its exercises, and each sees every trainee's attempts.

| Who | Sees | Does |
|-|-|-|
| A visitor | The sign-in form | Signs in, or chooses a password by a link that was mailed to them |
| A trainee | Open and closed exercises, their own attempts, and the comments on those | Submits plans |
| An instructor | Every exercise, attempt and comment, and the list of people, with their email addresses | Builds, opens, closes and copies exercises, tries plans without saving them, comments, and invites and disables trainees |
| An admin | The same | The same, and gives out roles |

## Other rules that a user would notice
- Pressure passes through every junction, including the pump and other equipment, and through a valve in either direction.
- An instructor may mark a valve as stuck open, and then no plan can close it.
- Equipment is cut off needlessly if some plan that isolates the pump would have kept it supplied. Equipment that every such plan cuts off is listed apart, as unavoidable. Neither fails a plan unless it's essential.
- A plan that leaves the pump live is marked "Pump still live", even if it also cuts off essential equipment.
- An open route runs from a source to the pump through open valves, and passes no junction twice and no second source. The drawing also colors every other pipe that's under pressure.
- When the pump is live, the verdict names each source at which an open route begins, once.
- At most 12 routes are listed, shortest first, and the page says when there are more. Choosing one traces it alone. A traced pipe that's on no listed route shows no direction.
- Trainees see what a plan does only after they submit it. A pass isn't taken away by a later failure.
- A plan that hasn't been submitted is kept in the trainee's browser, for their account, even after they sign out.
- An exercise is a draft, open or closed. Closing or reopening one doesn't count as editing it. To change one that has been attempted, an instructor makes a copy.
- If an exercise is attempted or deleted while an instructor is editing it, they can save their work as a new draft.
- A draft may be unfinished. To be opened, it needs a source, just one pump, every junction joined to a source, distinct names and tags, and a plan that passes.
- A system that can't be drawn clearly can't be opened. No two valves may join the same two junctions, and pipes may cross but not overlap or run through a junction. So a junction has at most four valves, and a bypass round a single valve needs a junction of its own.
- Every name, tag and remark is whole inside the drawing before any zooming, and in the editor. A drawing is made smaller to fit a long one at its edge.
- A system has up to 60 junctions and 90 valves, on a grid of 10 by 7.
- A comment counts as read once its trainee has opened that attempt.
- A disabled instructor's comments stay.
- The sign-in screen tells a newcomer to ask their instructor for an invitation. A request to join is refused, and mails nothing. Accounts that people made for themselves under an earlier release work like any other.
- Instructors and admins are always shown a trainee's email address with the name: in the class table, in an exercise's list of attempts, on an attempt, and on that trainee's list of attempts.
- The class table leaves out disabled accounts. Their attempts stay listed under each exercise.
