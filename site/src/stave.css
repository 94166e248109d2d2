.playable { display: flex; align-items: start; gap: .25rem; direction: ltr }
.playable > button { margin-top: 1.375rem }
@media print { .playable > button { display: none } }

/* Without background graphics, Chromium would print a note's tint as solid white, over the lines. */
.stave { position: relative; flex: 1; min-width: 0; -webkit-print-color-adjust: exact; print-color-adjust: exact }

.backdrop { position: absolute; inset: 0; overflow: hidden }
.backdrop svg { display: block; width: 100%; fill: currentColor }
.backdrop line { stroke: color-mix(in oklab, currentColor 45%, transparent); shape-rendering: crispEdges }
.backdrop text { font: italic 700 11px var(--font-heading) }
.clef { fill: none; stroke: currentColor; stroke-width: 2; stroke-linecap: round }

ol { position: relative; display: flex; flex-wrap: wrap; margin: 0; padding: 0 0 0 38px; list-style: none }
li { width: 48px; height: var(--row-height); margin: 0; break-inside: avoid }
li svg { display: block; fill: currentColor }

.ledger, .sign { fill: none; stroke: currentColor; stroke-width: 1.3; stroke-linejoin: round }
.note-name { display: block; padding-left: 8px; font-size: 12px; line-height: 16px; text-align: center; white-space: nowrap }
.quarter .sign, .quarter .note-name { color: var(--quarter-tone-text) }

.marked { border-radius: var(--radius); background: color-mix(in oklab, var(--changed) 12%, transparent) }
.marked, .marked .sign, .marked .note-name { color: var(--changed) }
.marked .note-name { font-weight: 700; text-decoration: underline }
.sounding { border-radius: var(--radius); background: color-mix(in oklab, var(--primary) 22%, transparent) }

@media (width < 40rem) {
  .stave { zoom: .82 }
  .note-name { padding-left: 4px; font-size: 13px }
}
