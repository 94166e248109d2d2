.ruler { position: relative; overflow: hidden; height: 2.25rem; min-width: 12rem; direction: ltr }
.ruler::before {
  content: ""; position: absolute; inset: 0 0 1.125rem; border-radius: 3px; background: var(--muted);
}

.octave {
  position: absolute; inset-block: 0; display: flex; align-items: end; padding-left: 3px;
  border-left: 1px solid var(--border); font-size: .6875rem; line-height: 1rem;
  color: var(--muted-foreground);
}

.bar { position: absolute; top: 0; height: 1.125rem }
.key, .quarter { clip-path: inset(0 12%) }
.key { background: var(--primary) }
.quarter { top: .25rem; height: .625rem; background: var(--quarter-tone) }
.reach { border-radius: 3px; background: color-mix(in oklab, var(--primary) 18%, var(--background)) }
.comfortable { background: color-mix(in oklab, var(--primary) 42%, var(--background)) }
.sung { top: .375rem; height: .375rem; border-radius: 3px; background: var(--foreground) }
