# Reviews

## 2027-01-08, at 6593098
Two bugs, both of which lose an instructor's unsaved work. I found nothing wrong in marking, tracing, numbering or what the server tells a trainee.

### Bugs, worst first
Both were seen in Chromium, against the built server. Each begins with the Cooling water booster sample as a draft, and two instructors.

**1. All of the unsaved work on a system is lost if a colleague removes one junction that it touched.**
- Input: The first instructor opens the editor, renames junction A to Inlet, adds equipment called Galley, joins it to Cooling header, and rewrites the brief. Without saving, they press Class and agree to leave. The second instructor removes A and saves. The first opens the editor again.
- Right answer: Galley, its valve and the brief are back, and only A is in question. README.md says that the editor's work outlasts what others do to its exercise. The work does come back if the colleague renames or moves A instead, and the question on leaving doesn't say that anything could be lost.
- What it did: The editor showed just the colleague's version. It said "These couldn't be put back:", quoted the brief, and offered only Discard. Galley and its valve were gone, and weren't mentioned.
- It's worse if only the drawing was changed. I moved A, added Galley and closed the tab, and then A was removed from another browser. The editor said "You typed this earlier, and it hasn't been saved.", just as it does when it has restored the work, but Galley wasn't there.

**2. Once a colleague has deleted the exercise, a reload loses the editor's work.**
- Input: The first instructor makes the same changes, and stays in the editor. The second deletes the exercise. The first is told "You can save your work as a new draft", and reloads the page, agreeing to the browser's question.
- Right answer: The work is still there, with **Save as a new draft**. NOTES.md promises that for an exercise that's attempted or deleted while it's being edited. The work does outlast an ordinary reload, and one after an attempt.
- What it did: It showed "There's no such exercise. It may have been deleted." and "You typed this earlier, and it hasn't been saved.", with the brief quoted and only Discard. Nothing of the system could be seen or saved.

### For the owner to decide
- **Unsaved work can be left with no way back to it.** An instructor leaves the editor of an open exercise without saving, and a trainee then attempts it. The exercise's screen has no Edit button now, and says nothing of the work. It's still there, but only for someone who goes to the editor's address.
- **An instructor's answer can stay on a shared computer.** An instructor changed the Export line's answer, left without saving and signed out. Ann signed in on that browser, and its local storage had the valves that both the saved and the changed answer close. A trainee's unsubmitted plan stays in the same way, as NOTES.md says. It takes the browser's developer tools to read either.
- **Restoring a backup gives numbers out again.** I copied a stopped server's data, opened an exercise as number 13, and went back to the copy. The next exercise was also 13, though people may have the first in their notebooks.
- **A long name can hide part of a valve's tag.** On a full grid, names such as "Junction number 0 of 1" were drawn over the start of the next tag, so XV55 was hard to read. NOTES.md allows overlaps, and the exercise opened. But trainees choose valves by their tags.

### What I tried
- 192 plans on 24 generated systems, under both standards, against a model of my own. The saved results, and in Chromium the verdicts, listed routes, traced pipes and needless losses, all agreed. The largest system was marked and drawn in half a second.
- Twelve exercises opened twice each by racing callers, 110 racing submissions, a killed server, a submission while it was down, and both of the earlier releases' stores. The numbers and the limit of 100 held.
- A visitor and a classmate calling for someone else's attempt and comments, and for the instructors' lists. All were refused or given nothing. Over four seconds, a trainee's open page got no reply when a draft was saved or a classmate submitted.
- Random editing with a real pointer, undo, odd names, reloads and saves. A colleague's other changes, both while the editor was open and after it was left. Plans in two tabs, a revision begun beside an unsubmitted plan, and a lost reply followed by a reload.
