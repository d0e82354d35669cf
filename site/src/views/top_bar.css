.top-bar {
  display: flex;
  align-items: center;
  gap: 0.25rem;
  min-height: 3.25rem;
  padding-inline: max(clamp(0.75rem, 2.5vw, 2rem), 50% - 43rem);
  background: #0b343c;
  color: #eaf7f9;
}

.brand {
  display: flex;
  align-items: center;
  gap: 0.5rem;
  margin-inline-end: auto;
  font-weight: 600;
  line-height: 1.15;
}

.top-bar :global(button.ghost) { color: inherit }
.top-bar :global(button.ghost:is(:hover:enabled, [aria-expanded="true"])) { background: #ffffff22 }
