.buttons { display: flex; justify-content: end; gap: 0.25rem }
.buttons button { flex: none; margin: 0 }
.time { font-variant-numeric: tabular-nums }
.kind { display: flex; align-items: center; gap: 0.375rem; color: var(--primary-text) }

@media (width > 40rem) {
  .entries :global(:is(th, td):nth-child(-n + 2)) { width: 1% }
}
