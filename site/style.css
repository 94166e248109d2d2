@import "stet/look";

/* The blue of Cairo's tentmakers, on warm paper. */
@palette { color: #1d4e89; gray: warm }

:root {
  --font-heading: "Iowan Old Style", Palatino, Georgia, "DejaVu Serif", serif;
  --quarter-tone: light-dark(#b7791f, #e8b04b);
  --changed: light-dark(#b0243c, #ff93a3);
  --quarter-tone-text: light-dark(#8a5a0c, #e8b04b);
}

/* A list of instruments or singers, whose drawings line up. */
.roster { list-style: none; padding: 0 }
.roster > li {
  display: grid; grid-template-columns: 13rem 1fr auto; align-items: center; gap: .5rem 1.5rem;
  padding-block: 1rem; border-top: 1px solid var(--border);
}
.roster h2 { overflow-wrap: anywhere }
.roster small { color: var(--muted-foreground) }
.roster .summary { margin-bottom: .375rem; font-size: .875rem }
@media (width < 48rem) {
  .roster > li { grid-template-columns: 1fr auto }
  .roster > li > :nth-child(2) { grid-row: 2; grid-column: 1 / -1 }
}

.tiles { display: grid; grid-template-columns: repeat(auto-fill, minmax(min(19rem, 100%), 1fr)); gap: 1rem; padding: 0; list-style: none }
.tiles .card { display: flex; flex-direction: column; gap: .375rem; height: 100%; color: inherit; text-decoration: none }
.tiles .card:hover { border-color: var(--primary) }
.tiles p { margin: 0 }
.tiles .tile-status { --gap: .375rem; margin-top: auto; padding-top: .5rem }
.tiles .tile-release { --gap: .375rem; flex-basis: 100% }
.tiles h2 { margin: 0; font-family: var(--font-heading); font-size: 1.25rem; overflow-wrap: anywhere }

.phrase + .phrase { margin-top: 1.25rem }
.phrases, .slots { margin-block: 1rem }
.phrase { flex: 1; min-width: 0; break-inside: avoid }
.phrase > header { display: flex; flex-wrap: wrap; align-items: center; gap: .25rem .75rem }
.phrase :is(h2, h3), .roster h2 { margin: 0 }
.phrase .row-buttons { margin-inline-start: auto }
.phrase .performers { --gap: .25rem }
@media (width < 40rem) { .phrase .performers { order: 1; flex-basis: 100% } }
@media print, (width < 40rem) { .card.sheet { padding: 0; border: 0; background: none; box-shadow: none } }
.phrase .words { font-size: 1.0625rem; color: var(--muted-foreground); overflow-wrap: anywhere }

td.wrapping { white-space: normal }
.row-buttons { --gap: 0; flex-wrap: nowrap }
dialog.editor { width: 44rem }
.song-picker { --gap: .375rem }
.song-picker input { width: 100% }
.fields { display: grid; grid-template-columns: repeat(auto-fit, minmax(min(16rem, 100%), 1fr)); gap: 1rem; align-items: start }
.notes { font-family: var(--font-mono, ui-monospace, monospace) }
.hint { font-size: .8125rem; line-height: 1.9; color: var(--muted-foreground) }

/* A director's links don't fit beside the rest of the bar on a tablet. */
@media (48rem <= width < 72rem) {
  .shell > header:has(nav > :nth-child(5)) { flex-wrap: wrap; row-gap: .25rem; height: auto; padding-block: .5rem }
  .shell > header:has(nav > :nth-child(5)) nav { order: 1; flex-basis: 100% }
}

@media print { .shell > header { display: none } }

.me { display: flex; align-items: center; gap: .5rem; color: inherit; text-decoration: none }

.welcome { display: grid; gap: 2rem; place-content: center; min-height: 100dvh; padding: 1rem }
.welcome .scale { width: min(29.5rem, 100vw - 2rem); margin-inline: auto }
.welcome hgroup { text-align: center }
.welcome h1 { font-size: 2.25rem; color: var(--primary-text) }

.sign-in { width: 100%; max-width: 24rem; margin-inline: auto }
.signed-out { visibility: hidden }
.sign-in-again { width: 26rem; border: 0; background: none; box-shadow: none }
.sign-in-again[open] { display: grid; gap: 1rem }
.sign-in-again > .row { order: -1 }
.sign-in-again::backdrop { background: var(--background) }
