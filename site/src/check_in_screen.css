.check-in { display: grid; gap: 1.25rem 2rem; grid-template-columns: minmax(0, 1fr) }
.check-in.due { border-color: var(--primary-text) }
aside { display: grid; align-content: start; justify-items: center; gap: 0.5rem }

@media (min-width: 52rem) {
  .check-in { grid-template-columns: minmax(0, 1fr) 20rem }
}
