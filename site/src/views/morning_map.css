.morning { display: grid; grid-template-columns: 1fr; gap: 0; height: auto; padding: 0.25rem; border-radius: 6px; line-height: 1.25; text-align: center }
.morning:hover { background: #ffffff12 }
.morning[aria-pressed="true"] { box-shadow: 0 0 0 2px var(--chosen) }
svg { width: 100%; height: auto }
b { margin-top: 0.15rem; font-size: 0.78rem; color: var(--deadly) }
b.safe { color: var(--safe) }
small { font-size: 0.72rem }

.on-brown, .on-patchy { fill: var(--brown) }
.on-white, .drifts { fill: var(--snow) }

/* A refuge is framed, so that its ground shows, and the other ground is dimmed. */
.refuge { fill: none; stroke: #1fc47e; stroke-width: 1.3 }
.dimmed { opacity: 0.42 }

.boulder { fill: #8b8c8f; stroke: var(--night); stroke-width: 0.6 }
.lit-face { fill: #bfc1c6 }
.shaded-face { fill: #575b69 }

.hare, .lynx { stroke: var(--night); stroke-width: 1.1 }
.hare { fill: #ffd84a; stroke-width: 0.8 }
.lynx { fill: #f08f45 }
.gray { fill: #dde2ea }
