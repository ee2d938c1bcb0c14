# Notes

## Open questions about the spec
None.

## Rules that must always hold

### Marking
- A plan passes single block exactly when no open route joins a source to the pump, and an open route joins each piece of essential equipment to some source.
- A plan passes double block and bleed only if the pump is bled, and every way from a source to the pump crosses two closed valves with a bled junction between them.
- A plan needn't match the instructor's answer, which has no part in its result.
- Every earlier exercise and attempt keeps its results.
- The result that's saved with an attempt is the one that its plan earns.
- A route that a trainee is shown is really open, and a plan that leaves one open is shown at least one.
- Unless one route has been chosen, a pipe is traced exactly when it's on an open route to the pump. That goes for old attempts and an instructor's trial too.

### Exercises
- Only an instructor can add, change or delete an exercise.
- Once someone has attempted an exercise, its title, its brief, its pipe system, its standard and its answer never change, and it can't be deleted or hidden.
- A trainee can't tell that a draft exists.
- A trainee always sees an exercise with its number, and it's the one that their instructor sees.
- An exercise's number never changes, and never goes to another exercise, even after it's deleted.
- Trainees are never set an exercise that can't be passed. Under double block and bleed, the instructor's answer passes it.
- A trainee is never sent the instructor's answer, only which equipment it keeps supplied.
- Saving never removes or changes what a colleague has saved, unless the instructor changed that very thing or chose to keep their own.
- Undo and Redo only ever affect the instructor's own steps.
- An instructor's unsaved work outlasts leaving, reloading and whatever others do to its exercise, and they're told of any part that couldn't be kept.
- A plan is never marked against a system other than the one that the trainee was looking at.

### Attempts and comments
- A trainee sees only their own attempts, the comments on those, and figures that count those.
- Only a trainee can make an attempt, in their own name, and while the exercise is open.
- An attempt is made only when the trainee presses "Submit plan". Enter on a checkbox does nothing.
- An attempt is never changed or deleted.
- Each trainee's attempts at an exercise are numbered 1, 2, 3, with no gaps.
- No trainee adds more than 100 attempts to an exercise, so one account can't fill the server. To give someone more, an instructor opens a copy.
- A saved plan holds just the valves and the bleeds that were ticked. It closes only working valves of its own system that aren't bleeds, and opens only that system's bleeds.
- Only an instructor can comment, and in their own name. Nobody can reword a comment, and only its author can delete it.

### Accounts
- Nobody can make an account for themselves. One comes only from an invitation, or from the server's admin settings.
- The app never gives a trainee the email address of another account. What an instructor types in a name, a brief or a comment is shown as they typed it.

### Who may see and do what
A server is one school. Its instructors share all of its exercises, and each sees every trainee's attempts.

| Who | Sees | Does |
|-|-|-|
| A visitor | The sign-in form | Signs in, or chooses a password by a link that was mailed to them |
| A trainee | Open and closed exercises, their own attempts, and the comments on those | Submits plans |
| An instructor | Every exercise, answer, attempt and comment, and the list of people, with their email addresses | Builds, opens, closes and copies exercises, tries plans without saving them, comments, and invites and disables trainees |
| An admin | The same | The same, and gives out roles |

## Other rules that a user would notice

### Double block and bleed
- An exercise's standard is "Single block", which is the default, or "Double block and bleed". Its card, its screen and its attempts say which. SPEC.md's rule for passing is for single block alone.
- A vent is a junction that's open to the air. Its valve is a bleed, which is closed unless a plan opens it. Trainees tick bleeds to open, on the drawing or in a list of their own, and the bleeds go wherever the plan does.
- A junction is *live* if open valves join it to a source. Otherwise it's *bled* if it's a vent or open valves join it to one, and *shut in* if not. A marked drawing and its key tell the three apart by more than color.
- The *job* is the pump and all that open valves join to it. A *block* is a closed valve with just one end in the job.
- The result is the first that applies, and the first four count as unsafe in the figures:
  1. "Pump still live".
  2. "Bleed under pressure": an open bleed leaves its vent live.
  3. "Single barrier": a block's far end is live.
  4. "Not bled": the pump, or a block's far end, is shut in.
  5. "Essential supply lost".
  6. "Passed".
- For 2 to 4, the verdict explains the danger and names everything that causes that result, and the drawing marks it. Whatever the result, the verdict names the bleed of each live vent, and any essential equipment that's lost.
- The instructor gives one plan in the editor as the answer, and sees its result while working. A valve that's removed, sticks, or becomes or stops being a bleed drops out of it. A copy has the same standard and answer.
- A valve that has dropped out of the answer doesn't come back when it's mended, but Undo restores both. An exercise that's changed to single block keeps its answer, hidden and unused, in case it's changed back.
- If a valve becomes or stops being a bleed, a trainee's unsubmitted tick on it is set aside, so it never comes to mean the opposite.
- Cut-off equipment is needless if the answer keeps it supplied. The rest is listed as "Also cut off by your instructor's plan". While a draft's answer fails, a trial just lists what's cut off. A draft with any other problem has no trial.

### Exercise numbers
- The app gives out the numbers, from 1, each one higher than the last. Nobody can type or change one.
- An exercise gets its number when trainees can first see it. A new draft or a copy has none until then, since the gap that it left in the numbers would tell trainees that it exists.
- An exercise that goes back to draft keeps its number. To a trainee, that gap looks the same as a deleted exercise's.
- The number goes before the title wherever an exercise is named, as in "3. Diesel transfer". It isn't part of the title, or of its 80 characters.
- The cards, the class table's columns and a list of attempts that's sorted by exercise go in order of number. Drafts that have none come last, oldest first.
- Open and closed exercises from before there were numbers get theirs as the server starts, in the order in which they were made. Drafts from then get theirs when they're next opened.

### Unsaved work in the editor
- It's kept in the instructor's browser, for their account, until they save it, cancel or discard it.
- What a colleague saves comes in beside it, whether the editor was open or not. The next Save only points that out.
- If both have changed the same thing in different ways, or one has removed a junction or a valve that the other has changed, the editor names it and asks "Keep mine" or "Use theirs". So it does if a colleague has joined a valve to a junction that the work removes. The exercise isn't saved until that's answered. A junction that comes back doesn't bring its valves.
- The things are the title, the brief, the standard, a junction's name, kind and place, a valve's tag, bend and sticking, the valves that the answer closes, and the bleeds that it opens. A valve that only drops out of the answer isn't a change to the answer.
- Undo starts afresh when a colleague saves, or when "Use theirs" or Discard changes the drawing or the answer.
- If one puts a valve in the answer, and the other's change drops it out, the editor says which.
- Work that an earlier release left in a browser is taken over, and each saved part that it lacks is asked about. If it changed a part that has since gone, only its typed text is shown, to copy.
- If the exercise has been attempted or deleted, the work can be saved as a new draft, at the editor's address. Someone with no work on a deleted exercise is told that there's no such exercise.

### Everything else
- Pressure passes through every junction, including the pump and other equipment, and through a valve in either direction.
- An instructor may mark a valve as stuck open, and then no plan can close it. The list of valves to close names both of its junctions, as for any other, and adds "Stuck open".
- Under single block, equipment is cut off needlessly if some plan that isolates the pump would have kept it supplied. Equipment that every such plan cuts off is listed apart, as unavoidable. Neither fails a plan unless it's essential.
- A plan that leaves the pump live is marked "Pump still live", even if it also cuts off essential equipment.
- An open route runs from a source to the pump through open valves, and passes no junction twice and no second source. The drawing also colors every other pipe that's under pressure.
- When the pump is live, the verdict names each source at which an open route begins, once.
- At most 12 routes are listed, shortest first, and the page says when there are more. Choosing one traces it alone. A traced pipe that's on no listed route shows no direction.
- Trainees see what a plan does only after they submit it. A pass isn't taken away by a later failure.
- A plan that hasn't been submitted is kept in the trainee's browser, for their account, even after they sign out.
- An exercise is a draft, open or closed. Closing or reopening one doesn't count as editing it. To change one that has been attempted, an instructor makes a copy.
- A draft may be unfinished. To be opened, it needs a source, just one pump, every junction joined to a source (counting bleeds as open), distinct names and tags, and a plan that passes. Under double block and bleed, that plan has to be the answer. An open or closed exercise can't be saved without these.
- Characters that show nothing don't count in deciding whether a name or a tag is blank, or the same as another, and any gap between words counts as one space. The text is saved as it was typed.
- An open or closed exercise that an earlier release let have such a name can still be tried, attempted, closed and reopened. The name has to be put right to save an edit, or to open it from a draft.
- An exercise can't be opened if a vent hasn't exactly one valve, a bleed is stuck, or it's single block and has a vent.
- A system that can't be drawn clearly can't be opened. No two valves may join the same two junctions, and pipes may cross but not overlap or run through a junction. So a junction has at most four valves, and a bypass round a single valve needs a junction of its own.
- Every name, tag and remark is whole inside the drawing before any zooming, and in the editor. A drawing is made smaller to fit a long one at its edge.
- A long name may run into a neighbor's name or symbol. That doesn't stop an exercise from being opened, and it's for the instructor to move the junction.
- A system has up to 60 junctions and 90 valves, on a grid of 10 by 7.
- A comment counts as read once its trainee has opened that attempt.
- A disabled instructor's comments stay.
- The sign-in screen tells a newcomer to ask their instructor for an invitation. A request to join is refused, and mails nothing. Accounts that people made for themselves under an earlier release work like any other.
- Instructors and admins are always shown a trainee's email address with the name: in the class table, in an exercise's list of attempts, on an attempt, and on that trainee's list of attempts.
- The class table leaves out disabled accounts. Their attempts stay listed under each exercise.
