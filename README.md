# Paper Isolation Practice

A web app for offshore maintenance trainees. An instructor draws an invented pipe system, and names its pressure sources, the pump to be repaired and the equipment that has to stay supplied. Trainees tick the valves that they'd close and submit the plan. The app traces every open route to the pump, and lists the equipment that's cut off needlessly. An exercise asks for either a single block or double block and bleed. Under the second, trainees also tick the bleeds that they'd open, the drawing shows what's live, bled and shut in, and losses are compared with the instructor's own answer. Instructors see every attempt and comment on it. Each exercise gets a number when it's first opened, as in "3. Diesel transfer". It's for the classroom, and not for planning real isolations.

NOTES.md has the rules, who may do what, and any open questions about SPEC.md.

## Starting it
It needs Stet, and Node 22.15 or later.

    ADMIN_EMAIL=you@example.com ADMIN_PASSWORD=choose-a-long-one stet run --watch

Open http://127.0.0.1:8081, sign in as that admin, press **Add samples**, and open one to trainees. Invite trainees and instructors under **People**, since nobody can make an account for themselves. Each is mailed a link to choose a password, and `stet run` prints the mail. Admins give out roles, and can demote or disable each other.

The Export line sample is double block and bleed. To build another, choose that **Standard** in the editor, place vents and join each by one valve, and give your plan with the **Answer** tool.

    stet prove --thorough             # proves the claims
    stet test --thorough --scripts    # runs the tests, some of them in Chromium
    stet accept                       # records the saved types, after they change

## Known limits
The owner has accepted these.
- An instructor's unsaved work, with its answer, and a trainee's unsubmitted plans stay in a browser after they sign out. The next person at that computer could read them with the browser's developer tools.
- Unsaved work on an exercise that has been attempted or deleted can only be reached at the editor's address, which is /exercises/ID/edit.
- A class table that falls to 25 rows loses its page controls, and can hide rows until a reload.
- A restored backup gives out again any exercise numbers that were issued after it was taken.
- Nobody can change a person's name.
- A long name can hide part of a valve's tag.
- A junction can't be dragged by touch, though the arrow buttons move it.

## What's proved
The proofs cover what the server saves and sends, and the calculations that the page draws from. They don't cover the screens. So it's only tested that a screen sends the ticks that it shows, uses the right exercise and attempt, and words and draws the results rightly. The proofs about the server take Stet's store to work as it says, and the ranks in src/roles.stet to be right.

**Marking and tracing,** for every system and plan. Each calculation finishes without a panic, given enough memory. How long it takes is only tested, on the largest system.
- A plan passes single block exactly when no open route joins a source to the pump, and an open route joins each piece of essential equipment to a source. A plan that passes has a barrier of ticked, working valves between the sources and the pump.
- Under double block and bleed, a plan's result is the first of the six in NOTES.md that applies. If it passes, the pump is bled, and every way from a source to the pump crosses two closed valves with a bled junction between them.
- A junction is found to be under pressure exactly when an open route joins it to a source. Under double block and bleed, each is live, bled or shut in just as NOTES.md defines those, and the bleed of every live vent is found.
- "Bleed under pressure", "Single barrier" and "Not bled" each come with exactly the valves, or the pump, that cause them.
- Unless one route has been chosen, the traced pipes are exactly those on an open route to the pump, however many routes there are. The sources that are named are exactly those at which such a route begins, each once.
- At least one route is listed exactly when a plan leaves the pump live. Each is open, leads from a source to the pump, and passes no junction twice and no second source. None is left out, unless 12 are listed and the list says that there are more. It's only tested that the shortest come first, that none is listed twice, and that there really are more when it says so.
- Under single block, cut-off equipment is called needless exactly when some plan that isolates the pump would keep it supplied, provided that the pump can be isolated at all.
- Under double block and bleed, cut-off equipment is called needless exactly when the instructor's answer keeps it supplied. The server's list of that equipment is proved right, and so is the comparison with it. It's only tested that the screens use that list, or none while a draft's answer fails.

**Exercises that are ready for trainees**
- A ready exercise can be passed, and not by ticking nothing. Under double block and bleed, the instructor's answer passes it.
- Each of its vents has one valve, no bleed is stuck, and it has no vent if it's single block.
- A single block system is only called unsolvable if no plan passes it, or a junction is joined to no source. The other checks on an exercise's parts, names and drawing are only tested.

**Two instructors' changes,** when one's unsaved work is put on top of what the other has saved since:
- Whatever the first hasn't changed is as the colleague saved it, and whatever only the first has changed is as they left it. That goes for the title, the brief, the standard, each junction and valve, and each thing about a part that both still have. A part that the first had changed is still there if the colleague has removed it.
- Unless a question is left to answer, every change that the colleague made to those stands.
- The colleague's answer closes the same valves, as far as they can still be worked, unless the first has changed which of their own working valves it closes. The same goes for its bleeds.
- It's only tested that a clash over the answer is asked about, that a dropped tick is named, and what "Keep mine" and "Use theirs" do. So is the editor's part: storing the work, stopping a Save, and Undo.

**Every change to the saved data.** Each of these is also checked as the change is made.
- Only an instructor or an admin changes an exercise. It's ready whenever it stops being a draft, and whenever it's edited after that. Closing and reopening don't check it again, since an earlier release asked less of names and tags.
- A saved answer closes only working valves that aren't bleeds, and opens only working bleeds.
- An exercise's revision goes up whenever its title, brief, system, standard or answer changes, and never goes down.
- Once an exercise has an attempt, those five things stay as they are, and it isn't deleted or made a draft.
- An attempt is a trainee's own, is made while its exercise is open, and is never changed or deleted.
- Each trainee's attempts at an exercise are numbered from 1, with no gaps, and none is added after the 100th.
- An attempt closes only working valves of its own system, opens only its bleeds, and has the result that its plan earns under its exercise's standard.
- A comment is an instructor's own and is on a real attempt. Nobody rewords it, and only its author deletes it.

Data that an earlier release saved is outside those proofs. So the server checks the saved attempts' numbers, valves, bleeds, results, owners and exercises as it starts, and doesn't start if one is wrong. That only an instructor can set someone else's name is checked at each change, and isn't proved.

**Exercise numbers**
- An exercise has a number from the moment that trainees can first see it. A new number is the next one, and never goes to a draft.
- A number is never changed, and never goes to another exercise, even after a deletion. That doesn't hold across restoring a backup, which gives out again any numbers that were issued after it was taken.
- Numbering an earlier release's exercises gives one to each that's open or closed. That they go oldest first is only tested.
- An exercise's screen is sent its saved number, whoever asks. The numbers on the cards and in the tables, and their order, are only tested.

**Submitting a plan,** unless the call panics:
- An exercise is sent with its revision, and a plan is refused unless it comes with the current one. That the page sends back the revision that it drew is only tested.
- Otherwise a trainee's plan is always taken if the exercise is open, they have an attempt left, and the plan closes only working valves that aren't bleeds and opens only bleeds. Their reasoning has to fit in 1,000 characters.
- What's saved is just the valves, the bleeds and the reasoning that were sent.

**Accounts**
- A request to join is always refused before a code is mailed or an account is added, and nothing else uses Stet's ways of signing up. That only an instructor or an admin can invite is only tested.
- The two queries that a trainee can call for email addresses, `account.email_of` and `account.emails`, give them none. That no other reply holds one is only tested.

**What a trainee can learn from the server** (src/privacy.stet). This covers every reply and refusal about exercises, attempts, comments and progress, including their counts and order. It covers submitting, marking a comment as read and deleting one, as well as reading.
- Other people's attempts make no difference to what a trainee is told. Nor do the comments on those, or whether they've been read.
- Drafts make no difference either. But an exercise that goes back to draft keeps its number, so a trainee may see a gap, as they would after a deletion.
- All that a trainee can learn of an instructor's answer is which equipment it keeps supplied. They can also tell that an exercise has been edited, which includes saving a new answer.
- Only an attempt's own trainee, an instructor or an admin can be shown what's inside it or its comments. The compiler checks that every export has to go through `access.readable` for that.

That proof has limits:
- It covers the exports that privacy.stet lists, so a new one isn't covered until it's added.
- It takes sign-in's word for who is calling, and relies on Stet to keep trainees out of the exports that take `Staff`, such as `comments.add`.
- It says nothing of panics, of how long a reply takes, or of when a page is told to refresh.
- It says nothing of what stays in a browser. An unsubmitted plan is still stored there after signing out. So is an instructor's unsaved work, which holds the whole exercise, with its answer. The next person at that computer could read it with the browser's developer tools.

## What's only tested
- Everything that the page draws, including the drawings and the editor, and that the editor drops a valve from the answer once it can't be worked. The room for a name is estimated from a very wide font, and measured in Chromium.
- That an unsubmitted plan outlasts leaving its screen, and that the editor's work outlasts what others do to its exercise. src/unsaved.tests tries that with the editor open, reloaded, left and closed.
- That only "Submit plan" makes an attempt, which is tried with Enter and Space on each of the planner's controls.
- That characters which show nothing don't make a name or a tag, or tell two apart. That's tried with each one that Unicode calls invisible.
- That the lists, the figures and the class table are right, and that a permitted call succeeds, apart from submitting. src/model.tests compares those with plain lists over generated lessons, which include restarts and out-of-date screens.
- That data from before double block and bleed opens, and shows what it did. src/upgrade.tests starts on a small store that the release before it saved, in test/before_bleeds/. It does the same for data from before exercises had numbers, in test/before_numbers/, for an open exercise with an invisible character in a tag, in test/before_invisible/, and for unsaved work that a browser stored, in test/before_merging/.
- Accounts, roles and mail, and what happens in races, crashes and lost replies.

Marking, tracing and losses are also compared with a slow search of every route, on generated systems, and double block and bleed with a plain model of its own. So is the merge of two instructors' work. src/privacy.tests tries the secrets above on the whole server, through sign-in and with every export.

## The code
- share/ has the model of a system, and all the reasoning about it. Start with marking.stet. The server marks with it, and the page draws from it.
- src/ is the server. state.stet and rules.stet have the saved data and its rules, access.stet says who may see what, and privacy.stet proves what trainees can't. numbering.stet gives out the exercises' numbers. Its .tests files play scenes, with a tab for each person.
- site/ is the page, which starts in site/src/app.stet. unsaved.stet has the editor's unsaved work, which merging.stet and clashes.stet put together with a colleague's.

The page uses Stet's look, data tables, zoomable frame, undo history, dialogs, tabs, toasts, shortcuts and icons. It leaves out the zoomable frame on the editor's grid, where a drag moves a junction, and panes, since the side panel goes under the drawing on a phone. It leaves out MultiSelect too, since trainees need to see the valves that they haven't ticked. The People screen is the starter's list. The editor stores its work with Stet's Autosave, but has its own merge, since Autosave won't put back a draft once a row that it changed has gone.

## Putting it online
Stet's pages are experimental.

For a hosting service, run `stet release --verify --target x86_64-linux-gnu` and then `stet deploy docker`, which adds a Dockerfile and out/backup. Ship everything in out/, and give it these settings. `stet doc DEPLOY BACKUPS` has the rest.
- HOST=0.0.0.0 serves other machines, and PORT is 8080 by default. HOSTS lists the names that people call it by, separated by commas, such as notes.example.com or a router's nas.lan or nas.fritz.box. The server refuses any other, apart from an address or a local name such as localhost.
- STET_BEHIND_PROXY=https says that a proxy in front of it handles TLS. With no proxy, as on a local network, set it to `none`. Passwords and cookies then travel unencrypted.
- DATA is the folder that it saves in, which has to be on a disk that lasts. After the first start, set DATA_THERE=1, so that it won't start empty if that disk is missing. Back it up with `out/backup --from FOLDER --to NEW_FOLDER`, and never with cp.
- ADMIN_EMAIL and ADMIN_PASSWORD add an admin. Use an address that's yours, since its mail can reset the password. If no admin can sign in, a new address adds another.
- SMTP is the mail relay's HOST:PORT, and SMTP_LOGIN is user:password@HOST if it needs a login. MAIL_FROM is the sender's address, which trainees see, so don't use an account's. SITE_URL is where a mail's links lead. Nobody can be invited until mail can be sent.
