# Notes

## Open questions about the spec
None.

## Rules that must always hold

### Marking
- A plan passes single block exactly when no open route joins a source to the pump, and an open route joins each piece of essential equipment to some source.
- A plan passes double block and bleed only if the pump is bled, and every way from a source to the pump crosses two closed valves with a bled junction between them.
- An attempt has the result that its plan earns on the system that the trainee was looking at, whichever release saved it. The instructor's answer has no part in that.
- A route that's shown is really open, and a plan that leaves one open is shown at least one. Unless one has been chosen, a pipe is traced exactly when it's on an open route to the pump.

### Exercises
- Once someone has attempted an exercise, its title, brief, system, standard and answer never change, and it can't be deleted or hidden.
- Trainees are never set an exercise that can't be passed. Under double block and bleed, the instructor's answer passes it.
- An exercise that trainees can see has a number, which is the same for everyone. It never changes, and never goes to another exercise, even after a deletion. README.md gives the one exception, which is a restored backup.
- Saving never removes or changes what a colleague has saved, unless the instructor changed that very thing or chose to keep their own.
- Undo and Redo only ever affect the instructor's own steps.
- An instructor's unsaved work outlasts leaving, reloading and whatever others do to its exercise, and they're told of any part that couldn't be kept.

### Attempts and comments
- An attempt is made only when its trainee presses "Submit plan", while the exercise is open. It's never changed or deleted.
- It holds just the valves and the bleeds that were ticked. It closes only working valves of its own system that aren't bleeds, and opens only that system's bleeds.
- Each trainee's attempts at an exercise are numbered from 1 with no gaps, and stop at 100, so that one account can't fill the server.
- A comment is in its author's own name. Nobody can reword it, and only its author can delete it.

### Who may see and do what
A server is one school, whose instructors share all of its exercises. Nobody sees or does more than this.

| Who | Sees | Does |
|-|-|-|
| A visitor | The sign-in form | Signs in, or chooses a password by a link that was mailed to them |
| A trainee | Open and closed exercises, their own attempts, the comments on those, and figures that count those | Submits plans |
| An instructor | Every exercise, answer, attempt and comment, and the list of people, with their email addresses | Builds, edits, opens, closes, copies and deletes exercises, tries plans without saving them, comments, and invites and disables trainees |
| An admin | The same | The same, and gives out roles |

- An account comes only from an invitation, or from the server's admin settings. A request to join is refused, and mails nothing.
- A trainee can't tell that a draft exists.
- A trainee is never sent the instructor's answer, only which equipment it keeps supplied.
- The app never gives a trainee another account's email address. What an instructor types in a name, a brief or a comment is shown as they typed it.

## Other rules that a user would notice

### Systems and drawings
- Pressure passes through every junction, including the pump and other equipment, and through a valve in either direction.
- A system has up to 60 junctions and 90 valves, on a grid of 10 by 7.
- An instructor may mark a valve as stuck open, and then no plan can close it. The list of valves to close says "Stuck open" after its junctions.
- Every name, tag and remark is whole inside the drawing before any zooming, and in the editor. A drawing is made smaller to fit a long one at its edge. One that runs into a neighbor doesn't stop an exercise from being opened.

### Plans and results
- Trainees see what a plan does only after they submit it. Until then it's kept in their browser, for their account. A pass isn't taken away by a later failure.
- An open route runs from a source to the pump through open valves, and passes no junction twice and no second source. The drawing also colors every other pipe that's under pressure.
- A plan that leaves such a route is marked "Pump still live", whatever else is wrong with it. The verdict names each source at which one begins, once.
- At most 12 routes are listed, shortest first, and the page says when there are more. Choosing one traces it alone. A traced pipe that's on no listed route shows no direction.
- Under single block, equipment is cut off needlessly if some plan that isolates the pump would have kept it supplied, and the rest is listed as unavoidable. Neither fails a plan unless it's essential.

### Double block and bleed
- An exercise's card, its screen and its attempts say which standard it has. The default is single block, and SPEC.md's rule for passing is for that alone.
- A vent is a junction that's open to the air. Its valve is a bleed, which is closed unless a plan opens it. Trainees tick bleeds on the drawing or in a list of their own, and the bleeds go wherever the plan does.
- A junction is *live* if open valves join it to a source. Otherwise it's *bled* if it's a vent or open valves join it to one, and *shut in* if not. A marked drawing and its key tell the three apart by more than color.
- The *job* is the pump and all that open valves join to it. A *block* is a closed valve with just one end in the job.
- The result is the first that applies, and the first four count as unsafe in the figures:
  1. "Pump still live".
  2. "Bleed under pressure": an open bleed leaves its vent live.
  3. "Single barrier": a block's far end is live.
  4. "Not bled": the pump, or a block's far end, is shut in.
  5. "Essential supply lost".
  6. "Passed".
- For 2 to 4, the verdict explains the danger and names everything that causes that result, and the drawing marks it. Whatever the result, the verdict names the bleed of each live vent, and any essential equipment that's lost.
- The instructor sees their answer's result while working on it. A copy has the same standard and answer. An exercise that's changed to single block keeps its answer, hidden and unused, in case it's changed back.
- A valve that's removed, sticks, or becomes or stops being a bleed drops out of the answer, and out of a trainee's unsubmitted plan, so a tick never comes to mean the opposite. Mending it doesn't put it back in the answer, but Undo restores both.
- Cut-off equipment is needless if the answer keeps it supplied. The rest is listed as "Also cut off by your instructor's plan". While a draft's answer fails, a trial just lists what's cut off. A draft with any other problem has no trial.

### Opening an exercise
- An exercise is a draft, open or closed. Closing or reopening one doesn't count as editing it. To change one that has been attempted, or to give someone more attempts, an instructor makes a copy.
- A copy's title ends in " (copy)", if that fits in 80 characters.
- A draft may be unfinished. It can't be opened, and an open or closed exercise can't be saved, without all of these:
  - It has a source and just one pump, and every junction is joined to a source, counting bleeds as open.
  - Some plan passes. Under double block and bleed, that has to be the answer.
  - Each vent has exactly one valve, which isn't stuck, and a single block exercise has no vent.
  - Its names and tags are distinct, and none is blank. Characters that show nothing don't count, and any gap between words counts as one space, though the text is saved as it was typed.
  - It can be drawn clearly. No two junctions share a spot, no two valves join the same two junctions, and pipes may cross but not overlap or run through a junction. So a junction has at most four valves, and a bypass round a single valve needs a junction of its own.
- An open or closed exercise from an earlier release may have names or tags that only look blank or repeated. It can still be tried, attempted, closed and reopened.

### Exercise numbers
- The app gives out the numbers in turn, from 1, and nobody can type one. An exercise gets its number when trainees can first see it, since a gap would tell them of a draft.
- An exercise that goes back to draft keeps its number. To a trainee, that gap looks the same as a deleted exercise's.
- The number goes before the title wherever an exercise is named, as in "3. Diesel transfer". It isn't part of the title, or of its 80 characters.
- The cards, the class table's columns and a list of attempts that's sorted by exercise go in order of number. Drafts that have none come last, oldest first.
- Open and closed exercises from before there were numbers get theirs as the server starts, oldest first.

### Unsaved work in the editor
- It's kept in the instructor's browser, for their account, until they save it, cancel or discard it.
- What a colleague saves comes in beside it, whether the editor was open or not. The next Save only points that out.
- If both have changed the same thing in different ways, or one has removed a junction or a valve that the other has changed, the editor names it and asks "Keep mine" or "Use theirs". So it does if a colleague has joined a valve to a junction that the work removes. The exercise isn't saved until that's answered. A junction that comes back doesn't bring its valves.
- The things are the title, the brief, the standard, a junction's name, kind and place, a valve's tag, bend and sticking, the valves that the answer closes, and the bleeds that it opens.
- A valve that only drops out of the answer isn't a change to the answer. If one instructor puts a valve in it, and the other's change drops that out, the editor says which.
- Undo starts afresh when a colleague saves, or when "Use theirs" or Discard changes the drawing or the answer.
- If the exercise has been attempted or deleted, the work can be saved as a new draft, just as the editor shows it. Someone with no work on a deleted exercise is told that there's no such exercise.
- Work from a release that stored only its changes is taken over, and each saved part that it lacks is asked about. If it changed a part that has since gone, only its typed text is shown, to copy.

### People and comments
- The sign-in screen tells a newcomer to ask their instructor for an invitation. Deleting an unused invitation ends its link, and frees its address.
- Instructors and admins are shown a trainee's email address with the name in the class table, in an exercise's list of attempts, on an attempt, and on that trainee's list of attempts.
- The class table leaves out an account while it's disabled. Its attempts stay listed under each exercise, and its comments stay too.
- A comment counts as read once its trainee has opened that attempt.
