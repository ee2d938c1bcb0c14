@import "stet/look";
@import "./drawing.css";

/* The build works out the page's colors from this one. */
@palette { color: #14598c; gray: cool }

h1 { overflow-wrap: anywhere }
.back-link { display: inline-flex; align-items: center; gap: .15rem; width: fit-content; color: var(--muted-foreground); text-decoration: none }
.back-link:hover { color: var(--primary-text) }
.standard { color: var(--foreground); font-weight: 600 }
.standing, .actions { --gap: .5rem }
a.badge { text-decoration: none }
small.email { display: block; color: var(--muted-foreground) }
p.email { overflow-wrap: anywhere }
.account-link { display: flex; align-items: center; gap: .5rem; color: inherit; text-decoration: none }

/* The list of exercises. A card's link covers all of it. */
.exercise-cards { display: grid; grid-template-columns: repeat(auto-fill, minmax(min(19rem, 100%), 1fr)); gap: 1.25rem; padding: 0; list-style: none }
.exercise-card { position: relative; padding: 0; overflow: hidden; display: flex; flex-direction: column; gap: 0 }
.exercise-card:hover, .exercise-card:focus-within { border-color: var(--primary) }
.exercise-card > div { display: flex; flex-direction: column; flex: 1; gap: .25rem; padding: 1rem; border-top: 1px solid var(--border) }
.exercise-card p { margin: 0 }
.exercise-card h2 { margin: 0; font-size: 1.1rem; overflow-wrap: anywhere }
.exercise-card h2 a { color: inherit; text-decoration: none }
.exercise-card h2 a::after { content: ""; position: absolute; inset: 0 }
.exercise-card .standing { margin-top: auto; padding-top: .5rem }

/* A drawing, with a panel beside it. */
.workspace { display: grid; grid-template-columns: minmax(0, 1fr) 21rem; gap: 1.25rem; max-width: none; align-items: start }
@media (max-width: 60rem) { .workspace { grid-template-columns: minmax(0, 1fr) } }
@media (min-width: 60.01rem) { form.workspace > .diagram { position: sticky; top: 4.5rem } }
.panel { display: grid; gap: 1.1rem; padding: 1.1rem; overflow-wrap: anywhere }
.panel section { display: grid; gap: .5rem; margin: 0; padding: 0; border: 0 }
.panel section + section { padding-top: 1.1rem; border-top: 1px solid var(--border) }
.panel h2, .panel h3 { margin: 0; font-size: .95rem }
.panel section > * { margin-block: 0 }
.panel p { margin: 0 }
.chips { display: flex; flex-wrap: wrap; gap: .35rem; margin: 0; padding: 0; list-style: none }
.chips li { margin: 0 }
.chips:empty { display: none }
.written { white-space: pre-line; overflow-wrap: anywhere }

/* Making a plan. */
.job { display: grid; gap: .6rem }
.job p { max-width: 52rem; margin: 0 }
.job ul { display: flex; flex-wrap: wrap; gap: .4rem 1.75rem; margin: 0; padding: 0; list-style: none }
.job li { display: flex; align-items: center; gap: .5rem; margin: 0 }
.checklist { display: grid; max-height: 30rem; overflow-y: auto; border: 1px solid var(--border); border-radius: var(--radius) }
.checklist label { display: flex; align-items: center; gap: .6rem; padding: .25rem .65rem; font-weight: 400 }
.checklist label + label { border-top: 1px solid var(--border) }
.checklist label:has(:checked) { background: color-mix(in srgb, var(--primary) 10%, var(--card)) }
form .panel :not(.row) > button + button { margin-inline-start: .5rem }
.checklist b { min-width: 1.9rem; flex: none }

/* What a plan would do. */
.verdict { --tone: var(--leak); display: flex; gap: .85rem; align-items: center; padding: .85rem 1.1rem; border: 1px solid color-mix(in srgb, var(--tone) 35%, transparent); border-radius: var(--radius); background: color-mix(in srgb, var(--tone) 8%, var(--card)) }
.verdict.passed { --tone: var(--kept) }
.verdict.supply_lost { --tone: var(--caution) }
.verdict > svg { width: 2rem; height: 2rem; flex: none; color: var(--tone) }
.verdict h2 { margin: 0; font-size: 1.1rem; color: var(--tone) }
.verdict p { margin: 0 }
.panel .verdict { align-items: start; gap: .6rem; padding: .7rem }
.panel .verdict > svg { width: 1.4rem; height: 1.4rem }
.problems ul { margin: 0; padding-inline-start: 1.1rem; color: var(--caution) }
.other-attempts { display: flex; flex-wrap: wrap; align-items: center; gap: .4rem; margin-inline-start: auto }
.other-attempts a { justify-content: center; min-width: 2rem; height: 2rem; font-weight: 600 }
.other-attempts [aria-current] { box-shadow: inset 0 0 0 2px currentColor }
.routes ol { display: grid; gap: .35rem; max-height: 22rem; overflow-y: auto; margin: 0; padding: 0; list-style: none }
.routes li { margin: 0 }
.routes button { display: block; width: 100%; padding: .45rem .65rem; border-inline-start: 3px solid var(--leak); border-radius: 0 var(--radius) var(--radius) 0; background: var(--muted); text-align: start; white-space: normal }
.routes button:hover, .routes button[aria-pressed=true] { background: color-mix(in srgb, var(--leak) 14%, var(--card)) }

/* Comments go under the drawing, however long the panel beside it is. */
@media (min-width: 60.01rem) {
  .workspace:has(.comments) { grid-template-rows: auto 1fr }
  .workspace:has(.comments) > .panel { grid-row: span 2 }
}
.comments, .comments ul { display: grid; gap: .75rem; margin: 0; padding: 0; border: 0; list-style: none }
.comments > * { margin: 0 }
.comments ul:empty { display: none }
.comments form { max-width: none; gap: .75rem }
.comments footer { margin: 0; padding: 0; border: 0 }
.comment { display: grid; grid-template-columns: auto minmax(0, 1fr); gap: .75rem; margin: 0; padding: .85rem 1rem }
.comment .row { --gap: .5rem; min-height: 2rem }
.comment p { margin: 0 }

/* The editor. */
.design-fields { display: grid; grid-template-columns: minmax(0, 1fr) 14rem minmax(0, 2fr); align-items: start; max-width: none }
.design-fields > :nth-child(n + 4) { grid-column: 1 / -1 }
.design-fields textarea { min-height: 2.25rem }
@media (max-width: 48rem) { .design-fields { grid-template-columns: minmax(0, 1fr) } }
.question, .dropped { --gap: .5rem; max-width: none; overflow-wrap: anywhere }
:is(.question, .dropped) > span { flex: 1 1 20rem }
.tool-bar { --gap: .15rem; padding: .4rem; border-bottom: 1px solid var(--border); background: var(--card) }
.diagram .diagram { border: 0; border-radius: 0; box-shadow: none }
.toolbox { display: contents }
.toolbox button { padding-inline: .5rem }
.toolbox [aria-pressed=true] { background: color-mix(in srgb, var(--primary) 14%, var(--card)); box-shadow: inset 0 0 0 1px var(--primary) }
.part-buttons { --gap: .25rem }
.nudge-left svg { rotate: -90deg }
.nudge-right svg { rotate: 90deg }
.nudge-down svg { rotate: 180deg }

/* Signing in. */
.welcome { display: grid; grid-template-columns: minmax(0, 40rem) 24rem; gap: 2rem 4rem; place-content: center; align-items: center; min-height: 100dvh; padding: 1.5rem }
.welcome h1 { font-size: 2.2rem }
.welcome h1 + p { font-size: 1.15rem }
.welcome .diagram .drawing { padding-block: .5rem }
@media (max-width: 60rem) { .welcome { grid-template-columns: minmax(0, 30rem) } }
.sign-in { width: 100%; max-width: 24rem; margin-inline: auto }
.signed-out { visibility: hidden }
.sign-in-again { width: 26rem; border: 0; background: none; box-shadow: none }
.sign-in-again[open] { display: grid; gap: 1rem }
.sign-in-again > .row { order: -1 }
.sign-in-again::backdrop { background: var(--background) }
