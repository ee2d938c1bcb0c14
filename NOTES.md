# Notes

## Open questions about the spec
1. **What is "needlessly" cut off?** We take it to be equipment that a plan leaves without supply, although some plan that isolates the pump would have kept it supplied. Equipment that every such plan cuts off is listed apart, as unavoidable. Neither fails a plan unless it's essential, since the spec says that *any* plan that meets its two conditions passes.
2. **Can every valve be closed?** If so, closing the valves that touch the pump would solve every exercise. So an instructor may mark a valve as stuck open, which is our addition. An exercise that has none is just as the spec describes.
3. **Who is "the instructor" if there are several?** We take a server to be one school. Its instructors share all of its exercises, and each sees every trainee's attempts.

## Rules that must always hold

### Marking
- A plan passes exactly when no open route joins a source to the pump, and an open route joins each piece of essential equipment to some source. There's no model answer.
- The result that's saved with an attempt is the one that its plan earns.
- A route that a trainee is shown is really open, and a plan that leaves one open is shown at least one.

### Exercises
- Only an instructor can add, change or delete an exercise.
- Once someone has attempted an exercise, its title, its brief and its pipe system never change, and it can't be deleted or hidden.
- Trainees are never set an exercise that can't be passed.
- A plan is never marked against a system other than the one that the trainee was looking at.

### Attempts and comments
- A trainee sees only their own attempts, and the comments on those. They can't tell whether anyone else has made one.
- Only a trainee can make an attempt, in their own name, and while the exercise is open.
- An attempt is never changed or deleted.
- Only an instructor can comment, and in their own name. Nobody can reword a comment, and only its author can delete it.

### Who may see and do what
| Who | Sees | Does |
|-|-|-|
| A visitor | The sign-in form | Joins, as a trainee |
| A trainee | Open and closed exercises, their own attempts, and the comments on those | Submits plans |
| An instructor | Every exercise, attempt and comment, and the list of people | Builds, opens, closes and copies exercises, tries plans without saving them, comments, and invites and disables trainees |
| An admin | The same | The same, and gives out roles |
