@import "stet/look";
@import "./drawing.css";

/* The build works out the page's colors from this one. */
@palette { color: #14598c; gray: cool }

.account-link { display: flex; align-items: center; gap: .5rem; color: inherit; text-decoration: none }

/* The list of exercises. A card's link covers all of it. */
.exercise-cards { display: grid; grid-template-columns: repeat(auto-fill, minmax(min(19rem, 100%), 1fr)); gap: 1.25rem; padding: 0; list-style: none }
.exercise-card { position: relative; padding: 0; overflow: hidden; display: flex; flex-direction: column; gap: 0 }
.exercise-card:hover, .exercise-card:focus-within { border-color: var(--primary) }
.exercise-card > div { display: flex; flex-direction: column; flex: 1; gap: .25rem; padding: 1rem; border-top: 1px solid var(--border) }
.exercise-card h2 { font-size: 1.1rem; overflow-wrap: anywhere }
.exercise-card h2 a { color: inherit; text-decoration: none }
.exercise-card h2 a::after { content: ""; position: absolute; inset: 0 }
.exercise-card .standing { --gap: .5rem; margin-top: auto; padding-top: .5rem }

/* Signing in. */
.sign-in { width: 100%; max-width: 24rem; margin-inline: auto }
.signed-out { visibility: hidden }
.sign-in-again { width: 26rem; border: 0; background: none; box-shadow: none }
.sign-in-again[open] { display: grid; gap: 1rem }
.sign-in-again > .row { order: -1 }
.sign-in-again::backdrop { background: var(--background) }
fieldset[name=code] { display: contents }
