.side { flex: 1 1 20rem; min-width: 0; padding: 0.75rem 0.875rem; border-radius: var(--radius); background: var(--muted) }
h4 { display: flex; gap: 0.375rem; align-items: center; margin: 0 0 0.625rem; font-size: 0.8125rem; color: var(--muted-foreground) }
ul { display: grid; gap: 0.75rem; margin: 0; padding: 0; list-style: none }
li { margin: 0 }
.heading { display: flex; gap: 0.625rem; align-items: center }
.heading > button { flex: none; margin-inline-start: auto }
.heading > .badge { flex: none }
.detail { margin: 0.125rem 0 0; margin-inline-start: 2.625rem; font-size: 0.8125rem; color: var(--muted-foreground) }
.reason { font-style: italic }
.cause { color: var(--warning) }
.cause.stuck { color: var(--destructive) }

.behind ul { grid-template-columns: repeat(auto-fill, minmax(min(20rem, 100%), 1fr)) }
.held { display: flex; gap: 0.625rem; align-items: start; line-height: 1.35 }
.held .name { font-weight: 500 }
.held p { margin: 0; font-size: 0.8125rem; color: var(--muted-foreground) }
