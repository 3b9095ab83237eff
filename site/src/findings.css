.findings { display: grid; gap: 0.4rem; margin: 0; padding: 0; list-style: none }
.findings li { display: flex; gap: 0.55rem; margin: 0 }
.findings :global(svg) { flex: none; margin-top: 0.2em; color: var(--status-color) }
.findings .tone-silent { color: var(--muted-foreground) }
