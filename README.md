# Paper Isolation Practice

A web app for offshore maintenance trainees. An instructor draws an invented pipe system, and names its pressure sources, the pump to be repaired and the equipment that has to stay supplied. Trainees tick the valves that they'd close and submit the plan. The app traces the open routes to the pump, and lists the equipment that's cut off needlessly. Instructors see every attempt and comment on it. It's for the classroom, and not for planning real isolations.

NOTES.md has the rules, who may do what, and the open questions about SPEC.md.

## Starting it
It needs Stet, and Node 22.15 or later.

    ADMIN_EMAIL=you@example.com ADMIN_PASSWORD=choose-a-long-one stet run --watch

Open http://127.0.0.1:8081, sign in as that admin, press **Add samples**, and open one to trainees. Anyone can join as a trainee, with a code that's mailed to them, unless share/joining.stet says otherwise. `stet run` prints the mail. Invite instructors under **People**. Admins give out roles, and can demote or disable each other.

    stet prove --thorough             # proves the claims
    stet test --thorough --scripts    # runs the tests, some of them in Chromium
    stet accept                       # records the saved types, after they change

## What's proved
For every system and plan, if the calculation finishes:
- A plan passes exactly when no open route joins a source to the pump, and an open route joins each piece of essential equipment to a source. A plan that passes has a barrier of ticked, working valves between the sources and the pump.
- Each route that's traced is open, and leads from a source to the pump. That none is missed, and that the shortest come first, is only tested.
- Where the pump can be isolated at all, cut-off equipment is called needless exactly when some plan that isolates the pump would keep it supplied.
- A system that's called ready has a plan that passes, and closing nothing doesn't pass it. That a good system is called ready is only tested.

For every change to the saved data, each of which is also checked as it's made:
- Only an instructor or an admin changes an exercise, and one that isn't a draft is ready.
- Once an exercise has an attempt, its title, brief and system stay as they are, and it isn't deleted or made a draft.
- An attempt is a trainee's own, is made while its exercise is open, has the result that its saved plan earns, and is never changed or deleted.
- A comment is an instructor's own and is on a real attempt. Nobody rewords it, and only its author deletes it.

Attempts and comments are private rows. The compiler checks that a query can only look inside one through `access.readable`, which is proved to open it just for its trainee, an instructor or an admin. That each query passes it the real caller, and that no count or refusal gives away another trainee's attempt, is only tested.

## What's only tested
Everything on the page, including the drawings, the editor and the figures. So are that drafts are hidden from trainees, that a permitted call succeeds, that a plan made on an out-of-date screen is refused, and what happens in races, crashes and lost replies. Marking, tracing and losses are also compared with a slow search of every route, on generated systems.

## The code
- share/ has the model of a system, and all the reasoning about it. Start with marking.stet. The server marks with it, and the page draws from it.
- src/ is the server. state.stet and rules.stet have the saved data and its rules, and access.stet says who may see what. Its .tests files play scenes, with a tab for each person.
- site/ is the page, which starts in site/src/app.stet.

The page uses Stet's look, data tables, zoomable frame, undo history, dialogs, tabs, toasts, shortcuts and icons. It leaves out the zoomable frame in the editor, where a drag moves a junction, and panes, since the side panel goes under the drawing on a phone. It leaves out MultiSelect too, since trainees need to see the valves that they haven't ticked. The People screen is the starter's list.

## Putting it online
Stet's pages are experimental.

For a hosting service, run `stet release --verify --target x86_64-linux-gnu` and then `stet deploy docker`, which adds a Dockerfile and out/backup. Ship everything in out/, and give it these settings. `stet doc DEPLOY BACKUPS` has the rest.
- HOST=0.0.0.0 serves other machines, and PORT is 8080 by default. HOSTS lists the names that people call it by, separated by commas, such as notes.example.com or a router's nas.lan or nas.fritz.box. The server refuses any other, apart from an address or a local name such as localhost.
- STET_BEHIND_PROXY=https says that a proxy in front of it handles TLS. With no proxy, as on a local network, set it to `none`. Passwords and cookies then travel unencrypted.
- DATA is the folder that it saves in, which has to be on a disk that lasts. After the first start, set DATA_THERE=1, so that it won't start empty if that disk is missing. Back it up with `out/backup --from FOLDER --to NEW_FOLDER`, and never with cp.
- ADMIN_EMAIL and ADMIN_PASSWORD add an admin. Use an address that's yours, since its mail can reset the password. If no admin can sign in, a new address adds another.
- SMTP is the mail relay's HOST:PORT, and SMTP_LOGIN is user:password@HOST if it needs a login. MAIL_FROM is the sender's address, and SITE_URL is where a mail's links lead.
