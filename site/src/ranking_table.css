.entry { display: flex; gap: 0.75rem; align-items: center; padding-block: 0.375rem }
.entry > .row { min-width: 0 }
.place { min-width: 1rem; font-weight: 600; color: var(--muted-foreground) }
.crowd { display: inline-flex; gap: 0.625rem; align-items: center; vertical-align: middle }
.crowd strong { font-size: 1.125rem }
.faces { white-space: nowrap }
.faces :global(.avatar) { margin-inline-start: -0.125rem; box-shadow: 0 0 0 2px var(--background) }
