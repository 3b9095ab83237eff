.attention {
  display: grid;
  gap: 0.25rem;
  padding: 0.6rem 0.8rem;
  border-inline-start: 4px solid var(--status-color);
  border-radius: var(--radius);
  background: color-mix(in srgb, var(--status-color) 9%, var(--card));
}
.verdict { margin: 0 }
.attention .verdict { color: var(--status-color) }

.concerns { margin: 0; padding-inline-start: 1.55rem; list-style: disc }
.concerns li { margin: 0 }

.follow-up > div { display: grid }
