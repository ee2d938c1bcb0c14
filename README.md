# Paper Isolation Practice

This is a web app in which offshore maintenance trainees practice isolating a pump for repair. It's for the classroom, and not for planning real isolations.

An instructor draws an invented pipe system, and names its pressure sources, the pump and the equipment that has to stay supplied. A trainee ticks the valves that they'd close and submits the plan. The app marks it, traces every route by which pressure could still reach the pump, and lists any equipment that was cut off needlessly. Instructors see every attempt and can comment on it, while trainees see only their own.

An exercise asks for either a single block, or double block and bleed. Under the second, trainees also tick the bleeds that they'd open. NOTES.md has the rules in full.

## From starting the server to a marked plan
You need Stet, and Node 22.15 or later. Start the server from this folder, and wait until it prints `ready 8080`.

    ADMIN_EMAIL=ines@example.com ADMIN_PASSWORD=choose-a-long-one stet run

1. Open http://127.0.0.1:8080, and sign in with that email address and password. You're an admin, who can do all that an instructor can.
2. Press **Add samples**, choose **Cooling water booster**, and press **Open to trainees**.
3. Under **People**, enter the name Ann and the address ann@example.com, and press **Invite**. No mail is set up, so the server prints her invitation, with a link that begins `http://127.0.0.1:8080/reset#`.
4. Press **Sign out**, and open that link. Enter a password, and press **Set password** and then **Sign in with it**. Sign in as ann@example.com.
5. Choose **1. Cooling water booster**, tick V2, and press **Submit plan**. The verdict is "Not safe to start work", and the drawing traces the route that's still open:

       Cooling header → V1 → A → V5 → C → V6 → B → V3 → Booster pump

6. Press **Revise this plan**, tick V3 as well, and submit it. The verdict is now "This plan passes".

To build an exercise of your own, sign in as the admin and press **New exercise**. For double block and bleed, choose that **Standard**, join each vent by one valve, and give your own plan with the **Answer** tool. The Export line sample shows how that looks.

Nobody can make an account for themselves. Instructors invite trainees, and admins also give out roles. Any admin can demote or disable another.

## Known limits
The owner has accepted these.
- An instructor's unsaved work, with its answer, and a trainee's unsubmitted plans stay in a browser after they sign out. The next person at that computer could read them with the browser's developer tools.
- Unsaved work on an exercise that has been attempted or deleted can only be reached at the editor's address, which is /exercises/ID/edit.
- A class table that falls to 25 rows loses its page controls, and can hide rows until a reload.
- A restored backup gives out again any exercise numbers that were issued after it was taken.
- Nobody can change a person's name.
- A long name can hide part of a valve's tag.
- A junction can't be dragged by touch, though the arrow buttons move it.

## What's proved
These hold for every input. They cover the server and the calculations that the page draws from, but not the screens, and they assume that Stet's store and sign-in, and the ranks in src/roles.stet, are right.

- **Marking.** Every plan gets the result that the rules in NOTES.md give it. A pass has closed valves between the sources and the pump, and under double block and bleed it has two on every way in, with a bled junction between them.
- **Tracing.** Every listed route is open, and none is left out unless 12 are listed and the list says that there are more. The app finds exactly the pipes that are on an open route, the pressure at each junction, and the valves that cause a result.
- **Losses.** Cut-off equipment is called needless exactly when it could have been kept. Under single block that means by some plan that isolates the pump, if there is one, and under double block and bleed it means by the instructor's answer.
- **Exercises.** Only instructors and admins change an exercise. One that's opened from a draft, or edited after that, can be passed, and not by ticking nothing. Once it's attempted, it isn't edited, hidden or deleted. Its number never changes or goes to another, unless a backup is restored.
- **Attempts.** An attempt is a trainee's own, holds just what they sent, and has the result that it earns. It's refused unless it comes with the exercise's current revision, and it's never changed or deleted. Nobody rewords a comment, and only its author deletes it.
- **Privacy.** In the calls that src/privacy.stet lists, what a trainee is told doesn't depend on other people's attempts or on drafts. Of an instructor's answer, they learn only which equipment it keeps supplied, and that the exercise has been edited. That proof says nothing of timing, panics or what stays in a browser.
- **Two instructors.** Merging one's unsaved work with another's save keeps each change that only one of them made to the title, the brief, the standard or a part. A colleague's change to those never gives way without a question.
- **Accounts.** A request to join is always refused, and nothing uses Stet's ways of signing up.

Data that an earlier release saved is outside these proofs, so the server checks the saved attempts as it starts, and doesn't start if one is wrong.

## What's only tested
- Everything that the screens show and send is only tested. That includes the drawings, the editor, Undo, the questions about a clash, and keeping unsaved work in the browser.
- So are the order of the routes, that none is listed twice, and the checks on an exercise's names and drawing.
- So are the lists, the figures and the class table, which are compared with a plain model over generated lessons.
- So are invitations, roles, mail, and keeping email addresses out of a trainee's replies.
- So are races, crashes, lost replies, the largest system, and opening what earlier releases saved.

Marking, tracing, losses and the merge are also compared with slow, plain models on generated inputs.

## The code
- share/ has the model of a system and all the reasoning about it, so start with marking.stet there. The server marks with it, and the page draws from it.
- src/ is the server. state.stet and rules.stet have the saved data and its rules, and access.stet says who may see what. The .tests files there play scenes with a tab for each person, and share the helpers in src/testing/.
- site/ is the page, which starts in site/src/app.stet. AGENTS.md has a map of the editor.

These commands check a change. The last is only needed if it changed a type that's saved.

    stet prove --thorough
    stet test --thorough --scripts
    stet accept

The page uses Stet's look, data tables, zoomable frame, undo history, dialogs, tabs, toasts, shortcuts and icons. It leaves out the zoomable frame on the editor's grid, where a drag moves a junction, and panes, since the side panel goes under the drawing on a phone. It leaves out MultiSelect too, since trainees need to see the valves that they haven't ticked. The People screen is the starter's list. The editor stores its work with Stet's Autosave, but has its own merge, since Autosave won't put back a draft once a row that it changed has gone.

## Putting it online
Stet's pages are experimental.

For a hosting service, run `stet release --verify --target x86_64-linux-gnu` and then `stet deploy docker`, which adds a Dockerfile and out/backup. Ship everything in out/, and give it these settings. `stet doc DEPLOY BACKUPS` has the rest.
- HOST=0.0.0.0 serves other machines, and PORT is 8080 by default. HOSTS lists the names that people call it by, separated by commas, such as notes.example.com or a router's nas.lan or nas.fritz.box. The server refuses any other, apart from an address or a local name such as localhost.
- STET_BEHIND_PROXY=https says that a proxy in front of it handles TLS. With no proxy, as on a local network, set it to `none`. Passwords and cookies then travel unencrypted.
- DATA is the folder that it saves in, which has to be on a disk that lasts. After the first start, set DATA_THERE=1, so that it won't start empty if that disk is missing. Back it up with `out/backup --from FOLDER --to NEW_FOLDER`, and never with cp.
- ADMIN_EMAIL and ADMIN_PASSWORD add an admin. Use an address that's yours, since its mail can reset the password. If no admin can sign in, a new address adds another.
- SMTP is the mail relay's HOST:PORT, and SMTP_LOGIN is user:password@HOST if it needs a login. MAIL_FROM is the sender's address, which trainees see, so don't use an account's. SITE_URL is where a mail's links lead. Nobody can be invited until mail can be sent.
