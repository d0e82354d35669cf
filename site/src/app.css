.top-bar {
  display: flex;
  align-items: center;
  gap: 0.25rem;
  min-height: 3.25rem;
  padding-inline: max(clamp(0.75rem, 2.5vw, 2rem), 50% - 43rem);
  background: #0b343c;
  color: #eaf7f9;
}

.brand {
  display: flex;
  align-items: center;
  gap: 0.5rem;
  margin-inline-end: auto;
  font-weight: 600;
}

.heading {
  display: flex;
  flex-wrap: wrap;
  align-items: center;
  justify-content: space-between;
  gap: 0.75rem 2rem;
}

h1 { font-size: 1.625rem; overflow-wrap: anywhere }

.verdicts { display: flex; gap: 1.75rem; margin: 0 }
.verdicts div { display: flex; flex-direction: row-reverse; align-items: baseline; gap: 0.5rem }
.verdicts dd { margin: 0; color: var(--tone); font-size: 2rem; font-weight: 700; line-height: 1 }
.verdicts dt { color: var(--foreground); font-size: 1em; font-weight: 500 }
