.time { font-variant-numeric: tabular-nums }
.kind { display: flex; align-items: center; gap: 0.375rem; color: var(--primary-text) }

@media (width > 40rem) {
  .entries :global(:is(th, td):nth-child(-n + 2)) { width: 1% }
}
