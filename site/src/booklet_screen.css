header { display: flex; flex-wrap: nowrap; align-items: start; justify-content: space-between; gap: 1rem }
hgroup { min-width: 0; overflow-wrap: anywhere }
.date { font-size: 1.0625rem; color: var(--foreground) }

.title { font: 600 1.375rem var(--font-heading); overflow-wrap: anywhere }
.title .muted { font-weight: 400 }
p.tacet:not(.alert) { font-size: 1.0625rem; font-style: italic }
.sheet + .sheet { margin-top: 1.5rem }
.headline { margin: 0; font-weight: 500 }

/* On paper, an item's heading stays with its first phrase. */
@media print {
  .receipt { display: none }
  .title, .lead { break-inside: avoid; break-after: avoid }
  .sheet { display: block }
  .lead { margin-bottom: .75rem }
}
