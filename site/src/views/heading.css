.heading {
  display: flex;
  flex-wrap: wrap;
  align-items: center;
  justify-content: space-between;
  gap: 0.75rem 2rem;
}

h1 { font-size: 1.625rem; overflow-wrap: anywhere }

.verdicts { display: flex; gap: 1.75rem; margin: 0 }
.verdicts div { display: flex; flex-direction: row-reverse; align-items: baseline; gap: 0.5rem }
.verdicts dd { margin: 0; color: var(--tone); font-size: 2rem; font-weight: 700; line-height: 1 }
.verdicts dt { color: var(--foreground); font-size: 1em; font-weight: 500 }

hgroup p { display: flex; align-items: center; gap: 0.5rem; margin: 0 }

.banner {
  display: flex;
  flex-wrap: wrap;
  align-items: center;
  justify-content: center;
  gap: 0 0.75rem;
  max-width: none;
  margin: 0;
  padding: 0.4375rem 1rem;
  background: light-dark(#d5eef3, #14373f);
  text-align: center;
}
