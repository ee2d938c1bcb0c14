/* The drawings of pipe systems. src/geometry.stet makes room for text of the sizes that are set here. */
:root {
  --paper: light-dark(#fbfcfd, #111a23);
  --ink: light-dark(#1c2b39, #dfe8f0);
  --pipe: light-dark(#66788a, #8497a9);
  --pipe-dead: light-dark(#bcc6d0, #46566a);
  --pressure: light-dark(#1673c4, #58abf5);
  --bled: light-dark(#5b6b7b, #a3b3c2);
  --trapped: light-dark(#7a3bc2, #c39bf7);
  --leak: light-dark(#d21f2c, #ff6670);
  --job: light-dark(#f59e0b, #f5a623);
  --kept: light-dark(#13795b, #45c79a);
  --caution: light-dark(#9a5b00, #f5b94f);
}

.drawing { display: block; width: 100%; background: var(--paper); user-select: none }
.drawing text {
  fill: var(--ink); font-size: 16px; text-anchor: middle;
  stroke: var(--paper); stroke-width: 4px; stroke-linejoin: round; paint-order: stroke;
}
.drawing .target { fill: transparent; stroke: none }
.drawing [tabindex] { cursor: pointer; outline: none }
.drawing [tabindex]:hover > .target { fill: var(--pressure); fill-opacity: .15 }
.drawing [tabindex]:focus-visible > .target { stroke: var(--pressure); stroke-width: 2 }

.pipe polyline { fill: none; stroke-linejoin: round }
.pipe .casing { stroke: var(--paper); stroke-width: 13 }
.pipe .bore { stroke: var(--pipe); stroke-width: 4 }
.pipe.live .bore { stroke: var(--pressure); stroke-width: 5 }
.pipe.dead .bore { stroke: var(--pipe-dead); stroke-width: 3 }

/* Under double block and bleed, a bled pipe is dotted, and one that's shut in is a double line. */
.pipe.bled .bore { stroke: var(--bled); stroke-width: 3.5; stroke-dasharray: 0 7; stroke-linecap: round }
.pipe.shut_in .casing { stroke: var(--trapped); stroke-width: 10 }
.pipe.shut_in .bore { stroke: var(--paper); stroke-width: 4 }
.pressure-mark { stroke: var(--paper); stroke-width: 2; stroke-linejoin: round }
.pressure-mark.live { fill: var(--pressure) }
.pressure-mark.bled { fill: var(--paper); stroke: var(--bled); stroke-width: 3 }
.pressure-mark.shut_in { fill: var(--trapped) }

/* A traced route is dashed as well as red, and a listed one's dashes move toward the pump for a while. */
.traced .pipe .casing { stroke: color-mix(in srgb, var(--leak) 20%, var(--paper)) }
.traced .pipe .bore { stroke: var(--leak); stroke-width: 6; stroke-dasharray: 14 6 }
@media (prefers-reduced-motion: no-preference) {
  .drawing .traced:is(.forward, .backward) .bore { animation: flowing .9s linear 12 }
  .drawing .traced.backward .bore { animation-direction: reverse }
}
@keyframes flowing { to { stroke-dashoffset: -20 } }

.bowtie { fill: var(--paper); stroke: var(--ink); stroke-width: 2.5; stroke-linejoin: round }
.closed .bowtie { fill: var(--ink) }
.drawing .closed .target { r: 22px; fill: var(--ink); fill-opacity: .1 }
.stuck .bowtie { stroke: var(--caution); fill: color-mix(in srgb, var(--job) 25%, var(--paper)) }
.drawing .tag { font-size: 16px; font-weight: 600 }
.drawing .tag.upright { text-anchor: end }
.drawing .remark { fill: var(--caution); font-size: 14px; font-weight: 600 }
.drawing .remark.upright, .drawing .name.beside { text-anchor: start }
@media (max-width: 40rem) { .drawing .tag { font-size: 22px } }

.junction { color: var(--ink) }
.junction .body { fill: var(--paper); stroke: currentColor; stroke-width: 2.5 }
.junction .glyph svg { width: 26px; height: 26px }
.junction .glyph { font-size: 26px; pointer-events: none }
.drawing .name { font-weight: 500 }
.kind-plain .body { fill: currentColor }
.kind-source { color: var(--pressure) }
.kind-source .body { fill: currentColor }
.kind-source .glyph { color: var(--paper) }
.kind-pump .body { fill: var(--job) }
.kind-pump .glyph { color: #1c2b39 }
.drawing .kind-pump .name { font-weight: 700 }
.kind-essential { color: var(--kept) }
.kind-essential .body { fill: color-mix(in srgb, var(--kept) 14%, var(--paper)) }
.kind-vent .body { stroke-linejoin: round }
.kind-plain.live { color: var(--pressure) }
.junction.dead:not(.kind-pump) { color: var(--pipe-dead) }
.junction.needless { color: var(--caution) }
.kind-essential.needless { color: var(--leak) }
.needless .body { fill: color-mix(in srgb, currentColor 12%, var(--paper)); stroke-dasharray: 6 4 }
.drawing .needless .name { fill: currentColor; font-weight: 700 }
.kind-pump.live .target { fill: var(--leak); fill-opacity: .25; stroke: var(--leak); stroke-width: 2 }
.swatch .at-fault > .target, .drawing .at-fault:is(.valve, .junction) > .target { fill: var(--leak); fill-opacity: .2; stroke: var(--leak); stroke-width: 3 }

.diagram { display: block; margin: 0; padding: 0; overflow: hidden; background: var(--paper) }
.diagram .drawing { max-height: 70vh; padding-block: 1rem 2.75rem }
.legend { display: flex; flex-wrap: wrap; gap: .5rem 1.1rem; max-width: none; margin: 0; padding: .75rem 1rem; border-top: 1px solid var(--border); background: var(--card); color: var(--muted-foreground); font-size: .8rem }
.legend span { display: inline-flex; align-items: center; gap: .35rem }
.swatch { width: 1.35rem; height: 1.35rem; flex: none }

/* The editor's grid. Pipes let a click or a drop through to the spot beneath. */
.diagram .canvas { padding-block: 0; max-height: none }
.canvas .pipe { pointer-events: none }
.spot .dot { fill: var(--pipe-dead) }
.canvas:not(.placing) .spot { cursor: default }
.canvas:not(.placing) .spot:hover > .target { fill: transparent }
.canvas [aria-pressed=true] > .target { fill: var(--pressure); fill-opacity: .18; stroke: var(--pressure); stroke-width: 2; stroke-dasharray: 5 4 }

.thumbnail { aspect-ratio: 2 }
.thumbnail text { display: none }
.thumbnail .bore { stroke-width: 6 }
