.panel { padding-block: 0.5rem; font-size: 0.82rem; line-height: 1.35 }
summary { padding-block: 0.25rem }
ul { margin: 0; padding-left: 1rem; color: var(--muted-foreground) }
li { margin: 0 0 0.15rem }
b { color: var(--snow); font-weight: 600 }
