/* This takes a line of its own in the deadline's row. Only each person's line has color, so that an
   overdue date stays louder. */
.clashes { display: grid; flex: 1 0 100%; gap: 0.5rem; margin: 0; padding: 0; font-size: 0.8125rem }
.clashes p { margin: 0; color: var(--status-color) }
.clashes ul { margin: 0; padding: 0; list-style: none; color: var(--muted-foreground) }
.clashes li { margin: 0 }
.clashes ul > li { margin-top: 0.3rem }
.clashes a { color: inherit }
