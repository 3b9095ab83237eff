.welcome {
  display: grid;
  grid-template-columns: repeat(auto-fit, minmax(min(22rem, 100%), 1fr));
  align-content: center;
  align-items: center;
  gap: 2.5rem;
  max-width: 60rem;
  min-height: 100dvh;
  margin-inline: auto;
  padding: 1.5rem;
}
.welcome h1 { font-size: clamp(2.2rem, 5vw, 3.2rem) }
.emblem { width: 3rem; height: 3rem; color: var(--primary-text) }
.lead { font-size: 1.2rem }
