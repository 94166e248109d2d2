.stamp { display: grid; margin: 0; padding: .375rem .75rem; border: 2px solid; border-radius: var(--radius); color: var(--primary-text); text-align: center }
.stamp strong { font: 700 1.125rem var(--font-heading) }

.message { white-space: pre-line; overflow-wrap: anywhere }

@media print { .print { display: none } }
