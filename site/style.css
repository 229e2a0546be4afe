@import "stet/look";

/* Indigo marks what to do next. Amber is kept for waiting, red for circles and green for done. */
@palette { color: #4f46e5 }

:root { --radius: 10px }

.flow section { border-top: 1px solid var(--border); padding-top: 1.25rem }

.doorway { max-width: 28rem; margin-inline: auto; padding-top: 12vh }
.wordmark { display: flex; gap: 0.5rem; align-items: center; justify-content: center; font-size: 1.25rem; font-weight: 700 }
.shell .wordmark { display: none }
.wordmark svg { color: var(--primary-text) }

.own-account, .person { display: inline-flex; gap: 0.5rem; align-items: center }
.own-account { color: inherit; text-decoration: none }
.own-name { max-width: 10rem; overflow: hidden; text-overflow: ellipsis; white-space: nowrap }

.sign-in { width: 100%; max-width: 24rem; margin-inline: auto }
.signed-out { visibility: hidden }
.sign-in-again { width: 26rem; border: 0; background: none; box-shadow: none }
.sign-in-again[open] { display: grid; gap: 1rem }
.sign-in-again > .row { order: -1 }
.sign-in-again::backdrop { background: var(--background) }

/* A name or a title may be one long word, such as a link. */
.morning, .advice, .toast, dialog { overflow-wrap: anywhere }

.morning { max-width: 60rem }
.new-task > div { flex: 1 }
.new-task input { width: 100% }
.advice { display: flex; gap: 0.625rem; align-items: center; max-width: none; padding: 0.875rem 1.25rem; border-radius: calc(var(--radius) + 4px); background: var(--selected); color: var(--primary-text) }
.own-tasks { --gap: 0.75rem; margin-top: 2rem }
.own-tasks > .empty { border-radius: var(--radius); background: var(--muted) }

/* The list keeps its height, so that the dialog doesn't jump as someone types. */
.picker [role=listbox] { grid-auto-rows: max-content; align-content: start; height: min(22rem, 45dvh); overflow-y: auto }
.picker [role=option] { flex: none; white-space: normal }
.picker [role=option] :is(.task-line, .person) { padding-block: 0.375rem }
.picker .badge { flex: none }

/* On a phone the navigation is along the bottom. */
@media (width < 48rem) {
  .toasts { --toasts-inset: auto 1rem 4.5rem auto }
}
