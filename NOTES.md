# Notes

## Open questions about the spec
1. **What is "needlessly" cut off?** We take it to be equipment that a plan leaves without supply, although some plan that isolates the pump would have kept it supplied. Equipment that every such plan cuts off is listed apart, as unavoidable. Neither fails a plan unless it's essential, since the spec says that *any* plan that meets its two conditions passes.
2. **Can every valve be closed?** If so, closing the valves that touch the pump would solve every exercise. So an instructor may mark a valve as stuck open, which is our addition. An exercise that has none is just as the spec describes.
3. **Who is "the instructor" if there are several?** We take a server to be one school. Its instructors share all of its exercises, and each sees every trainee's attempts.
4. **Should strangers be able to join?** Today anyone with an email address can. They see every open exercise, and one attempt locks it for good. Some 250 accounts, each using all of its attempts with the longest reasoning, make that exercise's screen too large for an instructor to load, and more do the same to the list of exercises. Attempts are never deleted, so only a backup mends that. On the open internet we advise invitations only, which is one line in share/joining.stet.
5. **How often may a trainee try?** The spec sets no limit. We allow 100 attempts at each exercise, so that one account can't do the harm above. To give someone more, an instructor opens a copy.
6. **Does "any open route" mean every one?** We trace the 12 shortest, and say when there are more. So a longer route, even one from another source, may be colored as under pressure but not traced until the shorter ones are shut. The alternative is to trace every pipe that's on any route, and list just 12.
7. **How is an instructor to tell two trainees of the same name apart?** The class table and the attempts show only the name, which a trainee chooses as they join and nobody can change. The alternative is to show instructors the email address too.
8. **Should any pipe system be allowed?** We refuse to open one that can't be drawn clearly on the grid. So a junction has at most four valves, and a bypass round a single valve needs a junction of its own. The alternative is to warn, and open it anyway.

## Rules that must always hold

### Marking
- A plan passes exactly when no open route joins a source to the pump, and an open route joins each piece of essential equipment to some source. There's no model answer.
- The result that's saved with an attempt is the one that its plan earns.
- A route that a trainee is shown is really open, and a plan that leaves one open is shown at least one.

### Exercises
- Only an instructor can add, change or delete an exercise.
- Once someone has attempted an exercise, its title, its brief and its pipe system never change, and it can't be deleted or hidden.
- A trainee can't tell that a draft exists.
- Trainees are never set an exercise that can't be passed.
- A plan is never marked against a system other than the one that the trainee was looking at.

### Attempts and comments
- A trainee sees only their own attempts, the comments on those, and figures that count those.
- Only a trainee can make an attempt, in their own name, and while the exercise is open.
- An attempt is never changed or deleted.
- Each trainee's attempts at an exercise are numbered 1, 2, 3, with no gaps.
- No trainee adds more than 100 attempts to an exercise, so one account can't fill the server.
- A saved plan holds just the valves that were ticked, and they're working valves of its own system.
- Only an instructor can comment, and in their own name. Nobody can reword a comment, and only its author can delete it.

### Who may see and do what
| Who | Sees | Does |
|-|-|-|
| A visitor | The sign-in form | Joins, as a trainee |
| A trainee | Open and closed exercises, their own attempts, and the comments on those | Submits plans |
| An instructor | Every exercise, attempt and comment, and the list of people | Builds, opens, closes and copies exercises, tries plans without saving them, comments, and invites and disables trainees |
| An admin | The same | The same, and gives out roles |

## Other rules that a user would notice
- Pressure passes through every junction, including the pump and other equipment, and through a valve in either direction.
- A plan that leaves the pump live is marked "Pump still live", even if it also cuts off essential equipment.
- At most 12 routes are listed and traced, shortest first, and the page says when there are more. The drawing still colors every pipe that's under pressure. A route doesn't pass a junction twice, or a second source.
- Trainees see what a plan does only after they submit it. A pass isn't taken away by a later failure.
- A plan that hasn't been submitted is kept in the trainee's browser, for their account, even after they sign out.
- An exercise is a draft, open or closed. Closing or reopening one doesn't count as editing it. To change one that has been attempted, an instructor makes a copy.
- If an exercise is attempted or deleted while an instructor is editing it, they can save their work as a new draft.
- A draft may be unfinished. To be opened, it needs a source, just one pump, every junction joined to a source, distinct names and tags, and a plan that passes. No two valves may join the same two junctions, and pipes may cross but not overlap or run through a junction.
- A system has up to 60 junctions and 90 valves, on a grid of 10 by 7.
- A comment counts as read once its trainee has opened that attempt.
- The class table leaves out disabled accounts. Their attempts stay listed under each exercise.
