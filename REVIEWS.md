# Reviews

## 2027-01-08, at 6593098
Two bugs, both of which lose an instructor's unsaved work. I found nothing wrong in marking, tracing, numbering or what the server tells a trainee.

### Bugs, worst first
Both were seen in Chromium, against the built server. Each begins with the Cooling water booster sample as a draft, and two instructors.

**1. All of the unsaved work on a system is lost if a colleague removes one junction that it touched.**
- Input: The first instructor opens the editor, renames junction A to Inlet, adds equipment called Galley, joins it to Cooling header, and rewrites the brief. Without saving, they press Class and agree to leave. The second instructor removes A and saves. The first opens the editor again.
- Right answer: Galley, its valve and the brief are back, and only A is in question. README.md says that the editor's work outlasts what others do to its exercise. The work does come back if the colleague renames or moves A instead, and the question on leaving doesn't say that anything could be lost.
- What it did: The editor showed just the colleague's version. It said "These couldn't be put back:", quoted the brief, and offered only Discard. Galley and its valve were gone, and weren't mentioned.
- It's worse if only the drawing was changed. I moved A, added Galley and closed the tab, and then A was removed from another browser. The editor said "You typed this earlier, and it hasn't been saved.", just as it does when it has restored the work, but Galley wasn't there.

**2. Once a colleague has deleted the exercise, a reload loses the editor's work.**
- Input: The first instructor makes the same changes, and stays in the editor. The second deletes the exercise. The first is told "You can save your work as a new draft", and reloads the page, agreeing to the browser's question.
- Right answer: The work is still there, with **Save as a new draft**. NOTES.md promises that for an exercise that's attempted or deleted while it's being edited. The work does outlast an ordinary reload, and one after an attempt.
- What it did: It showed "There's no such exercise. It may have been deleted." and "You typed this earlier, and it hasn't been saved.", with the brief quoted and only Discard. Nothing of the system could be seen or saved.

### For the owner to decide
- **Unsaved work can be left with no way back to it.** An instructor leaves the editor of an open exercise without saving, and a trainee then attempts it. The exercise's screen has no Edit button now, and says nothing of the work. It's still there, but only for someone who goes to the editor's address.
- **An instructor's answer can stay on a shared computer.** An instructor changed the Export line's answer, left without saving and signed out. Ann signed in on that browser, and its local storage had the valves that both the saved and the changed answer close. A trainee's unsubmitted plan stays in the same way, as NOTES.md says. It takes the browser's developer tools to read either.
- **Restoring a backup gives numbers out again.** I copied a stopped server's data, opened an exercise as number 13, and went back to the copy. The next exercise was also 13, though people may have the first in their notebooks.
- **A long name can hide part of a valve's tag.** On a full grid, names such as "Junction number 0 of 1" were drawn over the start of the next tag, so XV55 was hard to read. NOTES.md allows overlaps, and the exercise opened. But trainees choose valves by their tags.

### What I tried
- 192 plans on 24 generated systems, under both standards, against a model of my own. The saved results, and in Chromium the verdicts, listed routes, traced pipes and needless losses, all agreed. The largest system was marked and drawn in half a second.
- Twelve exercises opened twice each by racing callers, 110 racing submissions, a killed server, a submission while it was down, and both of the earlier releases' stores. The numbers and the limit of 100 held.
- A visitor and a classmate calling for someone else's attempt and comments, and for the instructors' lists. All were refused or given nothing. Over four seconds, a trainee's open page got no reply when a draft was saved or a classmate submitted.
- Random editing with a real pointer, undo, odd names, reloads and saves. A colleague's other changes, both while the editor was open and after it was left. Plans in two tabs, a revision begun beside an unsubmitted plan, and a lost reply followed by a reload.

## 2027-01-08, at 972aea7
The code is the same as above, so I looked elsewhere. Three more bugs, all seen in Chromium against the built server. The first two destroy work that a colleague had already saved.

### Bugs, worst first
**3. Carrying on with unsaved work silently changes a colleague's saved answer, and trainees are then told the wrong thing.**
- Input: A copy of the Export line is open, with no attempts. The first instructor adds equipment called Galley, joins it to Separator and tags that valve G1. Without saving, they press Class and agree to leave. The second adds equipment called Pig trap, joins it to D by V11, adds V11 to the answer, and saves. The first opens the editor again, renames Galley, and presses Save. They're told that it has changed, with nothing to choose, and press Save again. They never use the Answer tool.
- Right answer: The answer closes V2 to V5 and V11. NOTES.md only lets a valve drop out if it's removed, sticks, or becomes or stops being a bleed. V11 does stay if the first instructor never leaves the editor, or comes back and saves without the rename.
- What it did: It saved Pig trap and V11, but the answer closed only V2 to V5, and nothing said so. Ann then submitted exactly the second instructor's answer. Her attempt said "Cut off needlessly: Pig trap. Your instructor's plan keeps this supplied.", and it locked the exercise with the wrong answer.

**4. One Undo deletes the junctions and valves that a colleague has saved.**
- Input: The Cooling water booster is a draft. The first instructor adds Galley, joins it to Cooling header, and leaves without saving. The second adds essential equipment called Deluge, joins it to B, and saves. The first opens the editor again, which shows Galley but not Deluge, and renames Deck wash. They press Save, are told that it has changed, and now see Deluge. They press Undo once, to take back the rename, and then Save.
- Right answer: Deluge and its valve stay, since Undo is for one's own last step. If the colleague saves while the editor is open, Undo can't take their change back.
- What it did: Undo took back the rename, and also removed Deluge and its valve. Save asked nothing, and the saved exercise had lost both.

**5. The class table can hide most of the class, with no sign that it has.** It's minor, and a reload puts it right.
- Input: There are 26 trainees. An instructor opens Class, and sets Rows per page to 10. A colleague disables one trainee.
- Right answer: All 25 are listed, or the controls for the other pages stay.
- What it did: It listed 10, with no count and no way to another page, just as it would for a class of 10.

### For the owner to decide
- **Enter on a valve's checkbox submits the plan.** Ann ticked V1 in the list and pressed Enter, and that became her first attempt. Browsers do that in any form, but an attempt can't be taken back, locks the exercise, and counts against "Passed first time".
- **The question about two instructors' changes doesn't say what it's about.** It reads "System junctions name: This changed while you were editing. Keep mine / Use theirs", and shows neither which junction nor the colleague's name for it. If one removed a junction and the other renamed it, choosing to keep it brings it back without its valves.
- **A person's name can't be corrected once they've accepted.** No screen changes it, and inviting them again is refused. An admin from the server's settings is always called "Admin", and their comments are signed so.
- **A junction can't be dragged by touch,** though the editor's hint says to drag it. The arrow buttons work. I only tried Chromium's emulated touch screen.

### What I tried
- Comments: the longest, markup, 60 on one attempt, marking as read, and one left half typed while moving between attempts. None went to the wrong attempt.
- Accounts: odd and repeated addresses, repeated invitations, 40 people choosing passwords and signing in at once, and two admins demoting each other at once. I also demoted, promoted and disabled people under their open pages, and pressed Back after a sign-out.
- A plan in progress while its exercise was closed, hidden and reopened, ticks before the script had arrived, a phone, and plain http on a local name. What was submitted was always what the screen showed.
- The editor's keys, Cancel, two tabs, an edit during a slow save, and each choice in three kinds of conflict.
- Sorting and searching the tables, and 200 trainees with 38,000 attempts at 24 exercises. The cards, the class table and an exercise's attempts each loaded in under half a second, and a killed server lost nothing.
- A second server on the same data, and a store that had lost its last writes. Both refused to start.
- Not tried: real mail, and `out/backup`, since `stet deploy docker` needs a tool that this copy of Stet lacks. `stet release` passed, but its `--verify` needs another such tool.
