.morning { display: grid; grid-template-columns: 1fr; gap: 0; height: auto; padding: 0.25rem; border-radius: 6px; line-height: 1.25; text-align: center }
.morning:hover { background: #ffffff12 }
.morning[aria-pressed="true"] { box-shadow: 0 0 0 2px #7cc4ff }
svg { width: 100%; height: auto }
b { margin-top: 0.15rem; font-size: 0.78rem; color: var(--deadly) }
b.safe { color: var(--safe) }
small { font-size: 0.72rem }

/* The ground is dimmed, so that the refuges stand out. */
.on-brown { fill: #54422f }
.on-patchy { fill: #7b746b }
.on-white { fill: #9aa6b6 }
.boulder { fill: transparent }
.refuge { fill: #2fd38e }

.hare, .lynx { stroke: var(--night); stroke-width: 1.1 }
.hare { fill: #ffd84a }
.lynx { fill: #f08f45 }
.gray { fill: #dde2ea }
