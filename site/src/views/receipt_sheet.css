.receipt-tools, .receipt { width: 100%; max-width: 74rem; margin-inline: auto }
.receipt-tools { justify-content: end; margin-block-end: 0.75rem }
.receipt-tools button:not(.primary, :hover) { background: var(--paper); box-shadow: inset 0 0 0 1px var(--rule) }

.receipt {
  display: grid;
  grid-template-columns: minmax(0, 1fr);
  gap: 1.75rem;
  padding: clamp(0.875rem, 4vw, 2.5rem);
}

header {
  display: flex;
  flex-wrap: wrap;
  align-items: baseline;
  justify-content: space-between;
  gap: 0.25rem 1rem;
  padding-block-end: 0.75rem;
  border-block-end: 3px double var(--foreground);
}

h2 { font-size: 1.5rem }
h3 { display: flex; align-items: center; gap: 0.5rem; margin-block-end: 0.5rem; color: var(--tone) }
.required, .readings, .readings b { white-space: nowrap }
.readings span { display: block }
small { display: block; color: var(--muted-foreground) }
.warning b { flex: none }
.warning p { max-width: none; overflow-wrap: anywhere }

.total { padding: 0.125rem 0.375rem; border-radius: 4px; background: var(--fill); color: var(--ink); font-weight: 700 }
.total.zero { background: none; color: var(--muted-foreground); font-weight: 400 }

footer { display: grid; gap: 0.75rem }
footer p { margin: 0; font-size: 0.8125rem }
.arrivals { margin: 0; padding: 0; list-style: none }
.signatures { display: flex; gap: 2.5rem; margin-block-start: 2.5rem }
.signatures span { flex: 1; padding-block-start: 0.25rem; border-block-start: 1px solid; font-size: 0.8125rem }

@media print {
  .receipt { display: block; padding: 0; border: 0; font-size: 0.8125rem }
  .warning, section, footer { margin-block-start: 1.25rem }
  footer { break-inside: avoid }
  section { overflow-x: clip }

  /* Paper can't scroll, so what's too wide has to wrap. A number wraps only if it's a long one. */
  .tube-number { display: block; width: max-content; max-width: 13ch; overflow-wrap: anywhere; white-space: normal }
  .receipt :global(:is(th, td)) { min-width: 0; padding-inline: 0.375rem }
  .reasons { display: block; min-width: 10ch; overflow-wrap: anywhere }

  /* The laboratory marks its decision on the paper. */
  .reasons::after { content: "☐\a0 Accept   ☐\a0 Reject"; display: block; margin-block-start: 0.25rem; white-space: pre-wrap }
}

/* An upright page, which the nine columns fit only in smaller type. */
@media print and (width < 56rem) {
  .receipt :global(:is(th, td)) { padding-inline: 0.25rem; font-size: 0.75rem; white-space: normal }
  .required, .readings { white-space: normal }
  .required { display: block; min-width: 14.5vw }
  small { font-size: inherit }
}
