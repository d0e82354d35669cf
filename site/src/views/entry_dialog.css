.add-buttons { display: flex; align-items: center; gap: 0.375rem }
.add-buttons span { margin-inline-end: 0.25rem }
.add-buttons button:not(.primary, :hover) { background: var(--paper); box-shadow: inset 0 0 0 1px var(--rule) }
.entry-dialog { width: min(36rem, 100vw - 1rem); max-width: none }
form { gap: 0.75rem; max-width: none }
h2 { display: flex; align-items: center; gap: 0.5rem }
footer { justify-content: end }

@media (width <= 40rem) {
  .add-buttons { display: grid; flex: 1 0 100%; grid-template-columns: repeat(5, minmax(0, 1fr)); gap: 0.25rem }
  .add-buttons button { flex-direction: column; gap: 0.25rem; height: auto; padding: 0.5rem 0; font-size: 0.75rem }
}
