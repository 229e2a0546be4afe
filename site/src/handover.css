.offer-line { --gap: 0.375rem; min-width: 0 }

/* A name may be long, and one word. */
.offer-status { height: auto; white-space: normal; overflow-wrap: anywhere }
