.answer-panel { outline: none }

.own-answer { display: flex; flex-wrap: wrap; align-items: center; gap: 0.5rem }
.own-answer p { display: grid; flex: 1 1 20rem; max-width: none }

.waiting-on-you { flex-wrap: wrap }
.waiting-on-you > div { display: grid; flex: 1 1 12rem }
.waiting-on-you > button { align-self: center }

fieldset { padding: 0; border: 0 }
legend { font-weight: 600 }

.choices { display: grid; grid-template-columns: max-content 1fr; align-items: baseline; gap: 0.5rem 0.9rem }
.choices > div { display: flex; flex-wrap: wrap; gap: 0.4rem }

/* A choice is a pill, with its radio button stretched invisibly over it. */
.choice {
  position: relative;
  display: block;
  padding: 0.4rem 0.85rem;
  border: 1px solid var(--input);
  border-radius: 2rem;
  background: var(--card);
}
.choice input { position: absolute; inset: 0; width: 100%; height: 100%; margin: 0; opacity: 0; cursor: pointer }
.choice:hover { background: var(--accent) }
.choice:has(:checked) { border-color: var(--primary); background: var(--primary); color: var(--primary-foreground) }
.choice:has(:focus-visible) { outline: 2px solid var(--ring); outline-offset: 2px }

.finish { display: flex; flex-wrap: wrap; align-items: start; gap: 0.5rem }
.finish > div { flex: 1 1 15rem }
.finish input { width: 100% }

@media (max-width: 40rem) {
  .choices { grid-template-columns: 1fr }
}

@media (forced-colors: active) {
  .choice:has(:checked) { border-width: 3px }
}
