.task-line { display: flex; gap: 0.625rem; align-items: center; min-width: 0; overflow-wrap: anywhere }
.task-line > div { display: grid; min-width: 0; line-height: 1.35 }
.title { font-weight: 500 }
small { color: var(--muted-foreground); font-weight: 400 }
.age { white-space: nowrap }
.age.long { color: var(--warning); font-weight: 600 }
