/* The drawings of pipe systems. */
:root {
  --paper: light-dark(#fbfcfd, #111a23);
  --ink: light-dark(#1c2b39, #dfe8f0);
  --pipe: light-dark(#66788a, #8497a9);
  --pipe-dead: light-dark(#bcc6d0, #46566a);
  --pressure: light-dark(#1673c4, #58abf5);
  --leak: light-dark(#d21f2c, #ff6670);
  --job: light-dark(#f59e0b, #f5a623);
  --kept: light-dark(#13795b, #45c79a);
  --caution: light-dark(#9a5b00, #f5b94f);
}

.drawing { display: block; width: 100%; background: var(--paper); user-select: none }
.drawing text {
  fill: var(--ink); font-size: 15px; text-anchor: middle;
  stroke: var(--paper); stroke-width: 4px; stroke-linejoin: round; paint-order: stroke;
}
.drawing .target { fill: transparent; stroke: none }

.pipe polyline { fill: none; stroke-linejoin: round }
.pipe .casing { stroke: var(--paper); stroke-width: 13 }
.pipe .bore { stroke: var(--pipe); stroke-width: 4 }

.bowtie { fill: var(--paper); stroke: var(--ink); stroke-width: 2.5; stroke-linejoin: round }
.closed .bowtie { fill: var(--ink) }
.stuck .bowtie { stroke: var(--caution); fill: color-mix(in srgb, var(--job) 25%, var(--paper)) }
.drawing .tag { font-size: 14px; font-weight: 600 }
.drawing .tag.upright { text-anchor: end }
.drawing .remark { fill: var(--caution); font-size: 12px; font-weight: 600 }
.drawing .remark.upright, .drawing .name.beside { text-anchor: start }

.junction { color: var(--ink) }
.junction .body { fill: var(--paper); stroke: currentColor; stroke-width: 2.5 }
.junction .glyph svg { width: 26px; height: 26px }
.junction .glyph { font-size: 26px }
.drawing .name { font-weight: 500 }
.kind-plain .body { fill: currentColor }
.kind-source { color: var(--pressure) }
.kind-source .body { fill: currentColor }
.kind-source .glyph { color: var(--paper) }
.kind-pump .body { fill: var(--job) }
.kind-pump .glyph { color: #1c2b39 }
.drawing .kind-pump .name { font-weight: 700 }
.kind-essential { color: var(--kept) }
.kind-essential .body { fill: color-mix(in srgb, var(--kept) 14%, var(--paper)) }

.thumbnail { aspect-ratio: 2 }
.thumbnail text { display: none }
.thumbnail .bore { stroke-width: 6 }
