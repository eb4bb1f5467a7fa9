.cover { margin-top: 0.15rem; font-weight: 600; color: var(--safe) }
.cover.exposed { color: var(--deadly) }
.cover.waiting { color: var(--muted-foreground) }

/* This keeps its height from turn to turn, as the prompt does. */
.moves { display: flex; gap: 0.4rem; min-height: 3.25rem; margin-top: 0.6rem }

button { flex: 1 1 auto; flex-direction: column; gap: 0; height: auto; padding: 0.25rem 0.3rem }
button span { display: flex; align-items: center; gap: 0.35rem; white-space: normal }
button small { font-size: 0.72rem }
button[aria-pressed="true"] { box-shadow: inset 0 0 0 2px var(--chosen) }
.winning { box-shadow: inset 0 0 0 2px var(--safe) }
.winning small, .hinted { color: var(--safe) }
.deadly { box-shadow: inset 0 0 0 1px var(--deadly) }
.deadly small { color: var(--deadly) }

@container (width < 18rem) {
  .moves { flex-wrap: wrap }
}
