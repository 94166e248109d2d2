.steps { display: flex; gap: 1.5rem; border-bottom: 1px solid var(--border) }
.steps a {
  margin-bottom: -1px; padding-block: .5rem; border-bottom: 2px solid transparent;
  color: var(--muted-foreground); font-weight: 500; text-decoration: none;
}
.steps a:hover, .steps a[aria-current] { color: var(--foreground) }
.steps a[aria-current] { border-color: var(--primary) }

header { flex-wrap: nowrap }
hgroup { min-width: 0; overflow-wrap: anywhere }
