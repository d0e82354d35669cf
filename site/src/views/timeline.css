h2 {
  display: flex;
  align-items: center;
  gap: 0.375rem;
  margin: 0;
  padding-block: 0.625rem 0.375rem;
  border-block-end: 1px solid var(--rule);
  color: var(--tone, inherit);
  font-size: 0.875rem;
}

.ruler { position: sticky; top: 0; z-index: 1; padding-block-start: 1.25rem; background: var(--paper) }
.ticks { position: relative; grid-area: track; height: 1.125rem; color: var(--muted-foreground); font-size: 0.75rem }
.ticks span { position: absolute; translate: -50%; white-space: nowrap }
.now { position: absolute; bottom: 100%; left: var(--now); padding-inline: 0.375rem; border-radius: 4px; background: var(--foreground); color: var(--paper); translate: -50% }

.journey { border-block-end: 1px solid var(--rule) }
.label button { height: auto; text-align: start; white-space: normal }
.lanes { padding-block: 0.375rem }

.lane { position: relative; height: 1.125rem; font-size: 0.6875rem; line-height: 1.125rem }
.bar { position: absolute; min-width: 2px; height: 100%; overflow: hidden; white-space: nowrap; container-type: inline-size }
.bar span { display: block; overflow: hidden; padding-inline: 0.25rem; text-overflow: ellipsis }
.bar b { display: none }

.packings .bar, .signers .bar { box-shadow: inset 1px 0 var(--muted-foreground); color: var(--muted-foreground) }
.signers .bar.unsigned { background: var(--fill); box-shadow: inset 0 -2px var(--ink); color: var(--ink); font-weight: 700 }

.conditions { height: 1.5rem; font-size: 0.75rem; line-height: 1.5rem }
.conditions .bar { background: var(--fill); color: var(--ink); font-weight: 600; text-align: center }
.conditions .in_range { font-weight: 400 }

@container (width < 6.25rem) {
  .conditions .bar span { position: absolute; opacity: 0 }
  .conditions .bar b { display: block; font-weight: inherit }
}

@container (width < 1.75rem) { .bar span { opacity: 0 } }
@container (width < 0.875rem) { .bar b { opacity: 0 } }

.finish { position: absolute; display: grid; place-items: center; width: 1.25rem; height: 100%; color: var(--primary-text) }
.finish.open { color: var(--tone) }

.totals { grid-area: totals; align-self: center; margin: 0 0 0 0.5rem; padding: 0; font-size: 0.8125rem; list-style: none; white-space: nowrap }
.totals li { margin: 0; color: var(--ink, var(--muted-foreground)) }

.why { grid-column: 1 / -1; max-width: none; margin: 0 0 0.375rem; color: var(--tone); font-size: 0.8125rem }

.legend { display: flex; flex-wrap: wrap; gap: 0.25rem 1rem; justify-content: center; margin: 0 0 0.125rem; padding: 0; font-size: 0.75rem; list-style: none }
.legend li { display: flex; align-items: center; gap: 0.375rem; margin: 0 }
.legend i { width: 1.25rem; height: 0.75rem; background: var(--fill) }
.legend .unsigned { box-shadow: inset 0 -2px var(--ink) }

@media (width <= 40rem) {
  .ticks span:nth-child(even) { display: none }
  .totals { margin: 0; display: flex; flex-wrap: wrap; justify-content: end; column-gap: 0.625rem; font-size: 0.75rem }
}
