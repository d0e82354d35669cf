.scene { display: grid; grid-template-columns: minmax(0, 1fr); gap: 0.75rem; padding: 1rem }
header { display: grid; grid-template-columns: 1fr auto; align-items: center; gap: 0.375rem }
header input { grid-column: 1 / -1; width: 100% }
h2 { margin: 0; font-size: 1.25rem; font-variant-numeric: tabular-nums }
h3, h4 { display: flex; align-items: center; gap: 0.375rem; margin: 0; font-size: 0.8125rem; overflow-wrap: anywhere }
h4 { flex-wrap: wrap; justify-content: space-between; color: var(--foreground) }
small { color: var(--muted-foreground); font-size: 0.75rem; font-weight: 400 }

.keeper { display: grid; gap: 0.375rem; padding: 0.5rem; border-radius: 10px; background: var(--desk) }
.keeper.unsigned { background: var(--fill) }
.keeper.unsigned h3 { color: var(--ink) }

.box {
  display: grid;
  gap: 0.25rem;
  padding: 0.25rem 0.5rem 0.5rem;
  border: 1.5px solid var(--primary-text);
  border-block-start-width: 5px;
  border-radius: 4px 4px 9px 9px;
  background: var(--paper);
}

.box.no-cooler { border: 0; background: none }
.bags { display: flex; flex-wrap: wrap; gap: 0.375rem }
.bag { padding: 0 0.25rem 0.125rem; border: 1px dashed var(--muted-foreground); border-radius: 2px 2px 8px 8px }
.bag.no-bag { border-color: transparent }
.vials { display: flex; flex-wrap: wrap; align-items: start; justify-content: center }

.vial { display: grid; justify-items: center; padding: 0.125rem 0.1875rem; font-size: 0.625rem; line-height: 1.3 }
.vial b { color: var(--ink); white-space: nowrap }

/* A test tube, with a cap, a little air, and a liquid that takes the condition's color. */
.vial i {
  width: 0.8125rem;
  height: 1.875rem;
  margin-block-end: 0.125rem;
  border: 1.5px solid var(--ink);
  border-block-start-width: 5px;
  border-radius: 2px 2px 7px 7px;
  background: linear-gradient(var(--paper) 4px, transparent 0), var(--fill);
}

.elsewhere { color: var(--muted-foreground); font-size: 0.8125rem }
