.comparison { display: grid; gap: 0.75rem; margin: 0; padding: 0; list-style: none }
.comparison li { display: grid; grid-template-columns: minmax(0, 9rem) minmax(4rem, 1fr) 4.25rem; align-items: center; gap: 0.75rem; margin: 0 }
.comparison li > span { font-variant-numeric: tabular-nums; text-align: end }
.comparison a { overflow: hidden; color: inherit; text-decoration: none; text-overflow: ellipsis; white-space: nowrap }
.comparison li:not([aria-current]) { color: var(--muted-foreground) }
.comparison li:not([aria-current]) :global(.meter) { opacity: 0.45 }
.comparison li[aria-current] { font-weight: 650 }
