/* The panel stays in view however tall the diagram is. */
.focus {
  position: sticky;
  bottom: 1rem;
  z-index: 1;
  max-width: 27rem;
  max-height: 45dvh;
  margin-inline-start: auto;
  padding: 0.75rem;
  overflow: auto;
  box-shadow: 0 8px 30px rgb(0 0 0 / 0.15);
  overflow-wrap: anywhere;
}
.focus > .row { flex-wrap: nowrap; margin-bottom: 0.5rem }
.focus > :global(.offer-line) { margin-bottom: 0.5rem }

/* On a phone the navigation is along the bottom. */
@media (width < 48rem) {
  .focus { bottom: 4.5rem }
}
