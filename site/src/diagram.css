.diagram { overflow: hidden; border: 1px solid var(--border); border-radius: calc(var(--radius) + 4px); background: var(--muted) }
svg { display: block; box-sizing: content-box; width: 100%; margin-inline: auto }

/* The page scrolls to where a focused task is drawn, so the pan to it can't take any time. */
.diagram:has(.node:focus-visible) :global(.zoomable-picture) { transition: none }

.arrow { fill: none; stroke: var(--input); stroke-width: 1.75 }
.arrow.in-circle { stroke: var(--destructive) }
.arrow.faded { opacity: 0.2 }

/* A browser that doesn't know `context-stroke` keeps the first color. */
marker path { fill: var(--input); fill: context-stroke }

.frame rect { fill: var(--destructive-soft); stroke: var(--destructive); stroke-dasharray: 5 4; stroke-opacity: 0.6 }
.frame text { fill: var(--destructive); font-size: 13px; font-weight: 600 }

/* The sizes are in pixels because the boxes' are. The whole diagram can be zoomed. */
.node {
  display: flex;
  flex-direction: column;
  gap: 3px;
  align-items: stretch;
  justify-content: center;
  width: 100%;
  height: 100%;
  padding: 0 10px;
  border: 1px solid var(--input);
  border-radius: 10px;
  outline-offset: -3px;
  background: var(--card);
  text-align: start;
  white-space: normal;
}
.node.in-circle { border-color: var(--destructive) }
.node.unblocked { border-color: var(--primary-text); background: var(--selected); color: var(--primary-text) }
.node.first { background: var(--primary); color: var(--primary-foreground) }
.node[aria-pressed=true] { border-color: var(--foreground); box-shadow: inset 0 0 0 2px var(--foreground) }
.node.faded { border-color: var(--border); background: var(--muted); color: var(--muted-foreground) }

.title { display: -webkit-box; overflow: hidden; font-size: 14px; font-weight: 600; line-height: 17px; overflow-wrap: anywhere; -webkit-box-orient: vertical; -webkit-line-clamp: 2 }
.faded .title { font-weight: 400 }
.foot { display: flex; gap: 6px; align-items: center; font-size: 13px; white-space: nowrap }
.face { width: 20px; height: 20px; font-size: 9px }
.owner { overflow: hidden; text-overflow: ellipsis }
.count { margin-inline-start: auto; font-weight: 600 }
