.tube-sheet { width: min(30rem, 100vw); max-width: none }
header { display: flex; align-items: start; justify-content: space-between; gap: 1rem }
h3 { display: flex; align-items: center; gap: 0.375rem; margin: 0 0 0.25rem; color: var(--tone) }
p { margin: 0 }

.verdict { margin-block: 1rem; padding: 0.75rem; border-radius: var(--radius); background: var(--desk) }

.verdict p, .extremes p { overflow-wrap: anywhere }
.extremes { display: grid; gap: 0.375rem; margin-block-end: 1.25rem }
.extreme { display: flex; flex-wrap: wrap; align-items: center; justify-content: space-between; gap: 0.25rem 0.75rem }

.steps { margin: 0; padding: 0; list-style: none }
.steps li { display: grid; grid-template-columns: 2.75rem 0.625rem minmax(0, 1fr) auto; column-gap: 0.75rem; margin: 0 0 2px }
.steps li::before { content: ""; grid-area: 1 / 2; border-radius: 2px; background: var(--fill) }
.steps li > div { padding-block-end: 0.75rem }
.steps .last::before { height: 0.625rem; margin-block-start: 0.3125rem; border-radius: 50%; background: var(--foreground) }

time { grid-area: 1 / 1; font-weight: 600; font-variant-numeric: tabular-nums }
.condition { color: var(--ink); font-weight: 600 }
.packing, .custody { color: var(--muted-foreground); font-size: 0.8125rem }
.custody.unsigned { color: var(--ink); font-weight: 600 }
.running { display: grid; align-content: start; justify-items: end; color: var(--muted-foreground) }
.warm .running { color: var(--ink) }
