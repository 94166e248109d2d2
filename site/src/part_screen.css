h1 .muted { font-weight: 400 }
.key { font-size: 1.0625rem }

.since { display: flex; flex-wrap: wrap; align-items: center; justify-content: space-between; gap: .5rem 1rem }
.since p { margin: 0; font-weight: 500 }
.since label { display: flex; align-items: center; gap: .5rem; font-weight: 400; color: var(--muted-foreground) }
.since select { width: auto }

@media print { .receipt, .since label { display: none } }
