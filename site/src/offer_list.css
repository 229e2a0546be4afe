.offers { --gap: 0.75rem }
.offer { padding: 1rem 1.25rem }
.offer > hgroup { min-width: 0; margin: 0 }
.offer > .row { --gap: 0.375rem }
h3 { font-size: 1.0625rem }
