.findings { display: grid; gap: 0.4rem; margin: 0; padding: 0; list-style: none }
.findings .tone-silent { color: var(--muted-foreground) }
