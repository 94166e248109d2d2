ol, ul { margin: 0; padding: 0; list-style: none }
.ranked { --gap: .5rem }

.card { position: relative; display: grid; gap: .375rem; padding: .75rem; color: inherit; text-decoration: none }
.card:hover { border-color: var(--primary) }
.card[aria-current] { border-color: var(--primary); box-shadow: 0 0 0 1px var(--primary) }

.place { position: absolute; inset: .75rem .75rem auto auto; font-family: var(--font-heading); color: var(--muted-foreground) }
.title { margin: 0 }
.facts, .legend { margin: 0; font-size: .8125rem; color: var(--muted-foreground) }

.blocked li { padding-block: .5rem; border-top: 1px solid var(--border) }
.blocked small { display: block; color: var(--muted-foreground) }
