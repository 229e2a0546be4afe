.desks { display: grid; grid-template-columns: repeat(auto-fill, minmax(min(17rem, 100%), 1fr)); gap: 0.75rem }
.desk { padding: 1rem; overflow-wrap: anywhere }
h2 { margin: 0 }
ul { display: grid; gap: 0.5rem; margin: 0; padding: 0; list-style: none }
li { display: flex; gap: 1rem; margin: 0; padding-inline-start: 0.5rem }
li p { margin: 0; font-size: 0.8125rem }
.wait { margin-top: 0.25rem }
.mark { flex: none; margin-top: 0.2em; color: var(--primary-text) }
.done .mark { color: var(--success) }
