.cooler { border-block-end: 1px solid var(--rule) }
.plot { height: 4rem }
svg { position: absolute; inset: 0; width: 100%; height: 100% }
rect { fill: var(--fill); opacity: 0.3 }
line { stroke: var(--primary-text); stroke-width: 1.5; vector-effect: non-scaling-stroke }
line.too-long { stroke: var(--muted-foreground); stroke-dasharray: 2 5 }

.sample {
  position: absolute;
  width: 0.5rem;
  height: 0.5rem;
  border: 1.5px solid var(--ink, var(--primary-text));
  border-radius: 50%;
  background: var(--fill, var(--paper));
  color: var(--ink, var(--muted-foreground));
  translate: -50% -50%;
}

.sample small { position: absolute; bottom: 100%; left: 50%; color: inherit; font-size: 0.6875rem; translate: -50%; white-space: nowrap }
.sample:is(.warm, .too_cold) small { font-weight: 700 }
.range { grid-area: totals; align-self: center; color: var(--muted-foreground) }

@media (width <= 40rem) {
  .range { justify-self: end }
  .sample small { font-size: 0.5625rem }
}
