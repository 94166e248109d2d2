/* A bar in the margin, as a copyist would pencil in, which shows on paper too. */
.phrase { padding-inline-start: .75rem; border-inline-start: 3px solid transparent }
.phrase.changed { border-color: var(--changed) }

.marks { --gap: .25rem .75rem }
.mark { --gap: .25rem }
.mark small { color: var(--changed) }
.change { background: color-mix(in oklab, var(--changed) 14%, transparent); color: var(--changed) }

.was { margin: 0; font-size: .8125rem; word-spacing: .25em; color: var(--muted-foreground) }
.was span { white-space: nowrap }
.was small { font-size: inherit; word-spacing: normal; white-space: nowrap }
.was del { color: var(--changed) }
.new-clef { margin-bottom: 1.25rem }
.removed { margin-top: 1.25rem }
