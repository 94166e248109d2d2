.singers [aria-current] { background: var(--primary); color: var(--primary-foreground) }

.choosing { display: grid; grid-template-columns: 22rem minmax(0, 1fr); gap: 2rem; align-items: start }
@media (width < 60rem) { .choosing { grid-template-columns: minmax(0, 1fr) } }
