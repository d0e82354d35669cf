.pair, .triple { display: grid; align-items: start; gap: 0.75rem }
.pair { grid-template-columns: repeat(2, minmax(0, 1fr)) }
.triple { grid-template-columns: minmax(0, 3fr) minmax(0, 3fr) minmax(0, 4fr) }
.field { display: grid; grid-template-columns: minmax(0, 1fr); gap: 0.25rem }
.field > label { font-weight: 500 }
.field > :global(:is(input, select)) { width: 100% }
.requirement { display: grid; gap: 0.5rem; padding: 0.75rem; border-radius: var(--radius); background: var(--desk) }
.segmented { justify-self: start }
small:not(.danger) { color: var(--muted-foreground) }
