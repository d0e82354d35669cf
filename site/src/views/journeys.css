.journeys { display: grid; grid-template-columns: minmax(0, 1fr); align-items: start; gap: 1rem }

@media (width > 68rem) {
  .journeys { grid-template-columns: minmax(0, 1fr) 19rem }
  aside { position: sticky; top: 1rem; grid-area: 1 / 2 / span 2; max-height: calc(100dvh - 2rem); overflow: auto }
}

.welcome { display: grid; justify-items: center; gap: 0.25rem; padding-block: 3rem; text-align: center }
.welcome h2 { margin: 0; font-size: 1.375rem }
.kinds { display: flex; flex-wrap: wrap; justify-content: center; gap: 0.75rem; margin-block-start: 1.5rem }

.kinds button {
  display: grid;
  flex: 1 1 11rem;
  align-content: start;
  justify-items: center;
  gap: 0.375rem;
  padding: 1.25rem 1rem;
  border: 1px solid var(--rule);
  border-radius: 10px;
  text-align: center;
}

.kinds button:hover { border-color: var(--primary); background: var(--desk) }
.kinds :global(svg) { width: 1.75rem; height: 1.75rem; color: var(--primary-text) }
.kinds small { color: var(--muted-foreground) }
