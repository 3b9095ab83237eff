@import "stet/look";

@palette { color: #27467a; gray: warm }

:root { --font-heading: "Iowan Old Style", Charter, Georgia, serif }

main, dialog { overflow-wrap: anywhere }

/* Each status has one color, in badges, sentences and drawings alike. */
.tone-moving { --status-color: light-dark(#1b7046, #6fd3a0) }
.tone-circle, .tone-attention { --status-color: light-dark(#b3261e, #ff958b) }
.tone-unaware, .tone-clash { --status-color: light-dark(#9a5600, #f2b75c) }
.tone-outside { --status-color: light-dark(#35599c, #9dbbf5) }
.tone-silent { --status-color: var(--muted-foreground) }

.toned {
  color: var(--status-color);
  background: color-mix(in srgb, var(--status-color) 11%, var(--card));
}

.case-link { color: inherit; text-decoration: none }
:is(h2, h3) > .case-link { font: 600 1.25rem/1.25 var(--font-heading) }
.case-link:hover { text-decoration: underline }

.coming { margin: 0 }
.unremembered { display: block; max-width: none }

.people > li { align-items: start; flex-wrap: nowrap }

.with-icon { display: flex; gap: 0.55rem }
.with-icon > svg { flex: none; margin-top: 0.2em; color: var(--status-color, var(--muted-foreground)) }

.with-aside { display: grid; gap: 1.25rem; align-items: start; grid-template-columns: minmax(0, 1fr) }
.with-aside > .stack { gap: 1.25rem }

@media (width < 60rem) {
  .with-aside > .stack { display: contents }
}

@media (width >= 60rem) {
  .with-aside { grid-template-columns: minmax(0, 1fr) var(--aside-width, 24rem) }
}

.sign-in { width: 100%; max-width: 24rem; margin-inline: auto }
.signed-out { visibility: hidden }
.sign-in-again { width: 26rem; border: 0; background: none; box-shadow: none }
.sign-in-again[open] { display: grid; gap: 1rem }
.sign-in-again > .row { order: -1 }
.sign-in-again::backdrop { background: var(--background) }
