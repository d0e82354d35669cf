@import "stet/look";

@palette { color: #0d6b7a; gray: cool }

/* Each condition has one color everywhere: a fill, and an ink that can be read on it. */
:root {
  --radius: 8px;
  --desk: light-dark(#eef3f4, #0e1517);
  --paper: light-dark(#fff, #172124);
  --rule: light-dark(#d9e2e4, #2c3a3e);
  --mono: ui-monospace, "SF Mono", Menlo, Consolas, "Liberation Mono", monospace;
  --unknown-fill: repeating-linear-gradient(
    135deg,
    light-dark(#cdd5d8, #46545a) 0 3px,
    light-dark(#f4f6f7, #222e32) 3px 7px
  );
}

.in_range { --fill: light-dark(#a6dbe6, #1b5866); --ink: light-dark(#0a5563, #b5e9f3) }
.warm { --fill: light-dark(#ffb968, #8a4a0b); --ink: light-dark(#7a3500, #ffd7a3) }
.too_cold { --fill: light-dark(#cbbcf7, #4f3a9c); --ink: light-dark(#41279a, #ddd3ff) }
.unknown { --fill: var(--unknown-fill); --ink: light-dark(#354347, #dbe4e7) }
.unsigned { --fill: light-dark(#ffd9dc, #5f1a23); --ink: light-dark(#ad1026, #ffb3bc) }
.intact { --tone: light-dark(#13703f, #6fd89d) }
.referred { --tone: light-dark(#ad3d0b, #ffab7a) }

html, body { background: var(--desk) }

main {
  display: grid;
  grid-template-columns: minmax(0, 1fr);
  gap: 1rem;
  max-width: 90rem;
  margin-inline: auto;
  padding: 1.25rem clamp(0.75rem, 2.5vw, 2rem) 4rem;
}

.paper {
  padding: clamp(0.875rem, 2vw, 1.25rem);
  border: 1px solid var(--rule);
  border-radius: 12px;
  background: var(--paper);
}

.paper :is(table, tr:not(:hover), th) { --row-background: var(--paper); background-color: var(--paper) }

.tube-number { font-family: var(--mono); font-weight: 700 }

/* Every line of the timeline has these columns, so that its times are one above the other. */
.line {
  display: grid;
  grid-template: "label track totals" / 7.5rem minmax(0, 1fr) 7.25rem;
  column-gap: 1.25rem;
}

.line .label { display: grid; grid-area: label; align-content: center; justify-items: start; overflow-wrap: anywhere }
.line .label small { color: var(--muted-foreground) }

.track {
  position: relative;
  grid-area: track;
  background: linear-gradient(to right, var(--rule) 1px, transparent 0) 0 0 / calc(100% / var(--columns)) 100%;
  box-shadow: 1px 0 var(--rule);
  cursor: col-resize;
  user-select: none;
}

.track::after {
  content: "";
  position: absolute;
  inset: 0 auto -1px var(--now);
  border-inline-start: 1.5px solid var(--foreground);
  opacity: 0.55;
  pointer-events: none;
}

@media (width <= 40rem) {
  .line { grid-template: "label totals" "track track" / auto minmax(0, 1fr); padding-inline: 0.5rem }
  .line .label { padding-block: 0.375rem 0.125rem }
}

@media print {
  .screen-only { display: none !important }
  html, body { background: none }
  main { display: block; padding: 0 }
}
