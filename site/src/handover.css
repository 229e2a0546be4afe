.offer-line { --gap: 0.375rem; min-width: 0 }

/* A name may be long, and one word. */
.offer-status { flex: 0 1 auto; min-width: 0; max-width: 100%; height: auto; white-space: normal; overflow-wrap: anywhere }
