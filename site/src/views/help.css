.panel { padding-block: 0.5rem; font-size: 0.82rem; line-height: 1.35 }
details { margin: 0; padding: 0; border: 0 }
summary { margin: 0; padding: 0.25rem 0; min-height: 0; font-size: 0.9rem }
ul { margin: 0; padding-left: 1rem; color: var(--muted-foreground) }
li { margin: 0 0 0.15rem }
b { color: var(--snow); font-weight: 600 }
