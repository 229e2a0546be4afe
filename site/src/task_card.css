.task { display: grid; gap: 0.875rem; padding: 1rem 1.25rem }
.task > header { display: flex; flex-wrap: wrap; gap: 0.5rem 0.75rem; align-items: center; margin: 0 }
.task > header > hgroup { flex: 0 1 auto; margin: 0 }
.task > :global(.offer-line) { margin: 0 }
.sides { display: flex; flex-wrap: wrap; gap: 0.625rem; margin: 0 }
h3 { font-size: 1.0625rem }
.buttons { display: flex; gap: 0.375rem; margin-inline-start: auto }
