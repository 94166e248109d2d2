h1 .muted { font-weight: 400 }
.key { font-size: 1.0625rem }

.stamp { display: grid; margin: 0; padding: .375rem .75rem; border: 2px solid; border-radius: var(--radius); color: var(--primary-text); text-align: center }
.stamp strong { font: 700 1.125rem var(--font-heading) }

.message { white-space: pre-line; overflow-wrap: anywhere }

.since { display: flex; flex-wrap: wrap; align-items: center; justify-content: space-between; gap: .5rem 1rem }
.since p { margin: 0; font-weight: 500 }
.since label { display: flex; align-items: center; gap: .5rem; font-weight: 400; color: var(--muted-foreground) }
.since select { width: auto }

@media print { .receipt, .print, .since label { display: none } }
