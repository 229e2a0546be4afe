.circle {
  display: grid;
  padding: 1rem 1.25rem;
  border: 1px solid color-mix(in oklab, var(--destructive) 30%, transparent);
  border-radius: calc(var(--radius) + 4px);
  background: var(--destructive-soft);
  overflow-wrap: anywhere;
}
h2 { display: flex; gap: 0.5rem; align-items: center; font-size: 1.0625rem; color: var(--destructive) }
hgroup p { max-width: none; color: var(--foreground) }
ol { display: grid; grid-template-columns: repeat(auto-fit, minmax(min(15rem, 100%), 1fr)); gap: 0.5rem; margin: 0; padding: 0; list-style: none }
li { margin: 0; padding: 0.625rem 0.75rem; border-radius: var(--radius); background: var(--card) }
.next { display: flex; gap: 1rem; align-items: center; margin: 0.375rem 0 0; padding-inline-start: 0.625rem; font-size: 0.8125rem; color: var(--destructive) }
