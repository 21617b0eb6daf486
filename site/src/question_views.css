.questions { overflow-wrap: anywhere }
.said { padding-inline-start: 0.85rem; border-inline-start: 3px solid var(--called) }
.said.answer { border-color: var(--water) }
.said small { color: var(--muted-foreground) }
.said p { margin: 0 }
