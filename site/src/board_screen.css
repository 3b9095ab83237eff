.with-aside { --aside-width: 19rem; margin-top: 1.75rem }

.docket { margin: 0; padding: 0; list-style: none }
.entry { display: grid; gap: 0.5rem 1.25rem; margin: 0; padding: 1.1rem 1.25rem }
.entry + .entry { border-top: 1px solid var(--border) }
.story { display: grid; gap: 0.5rem; align-content: start }
.timing { display: flex; flex-wrap: wrap; gap: 0 0.3em; margin: 0 }

.when { display: flex; flex-wrap: wrap; align-items: baseline; gap: 0 0.6rem }
.when strong { font: 600 1.4rem/1.2 var(--font-heading) }
.how-soon { font-weight: 600 }

.switch { padding-inline: 0.5rem }
.track { flex: none; width: 2.25rem; padding: 2px; border: 1px solid transparent; border-radius: 1rem; background: var(--input) }
.track::before { content: ""; display: block; width: 1rem; height: 1rem; box-sizing: border-box; border: 0.5rem solid var(--card); border-radius: 50% }
[aria-checked="true"] > .track { background: var(--primary) }
[aria-checked="true"] > .track::before { margin-inline-start: auto }

@media (min-width: 48rem) {
  .entry { grid-template-columns: 7rem minmax(0, 1fr) 8rem }
  .when { flex-direction: column }
}
