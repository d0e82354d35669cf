.journeys { display: grid; grid-template-columns: minmax(0, 1fr); align-items: start; gap: 1rem }

@media (width > 68rem) {
  .journeys { grid-template-columns: minmax(0, 1fr) 19rem }
  aside { position: sticky; top: 1rem; grid-area: 1 / 2 / span 2; max-height: calc(100dvh - 2rem); overflow: auto }
}
