header { flex-wrap: nowrap }
hgroup { min-width: 0; overflow-wrap: anywhere }

.slot { flex: 1; min-width: 0; overflow-wrap: anywhere }
.slot h3 { margin: 0 }
.slot h3 .muted { font-weight: 400 }
.slot p { --gap: .25rem .5rem; margin: .25rem 0 0 }
.awaited { font-size: .875rem }
.drafted .slot { padding-block: .5rem }
