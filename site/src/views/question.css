.panel.asking {
  border-color: color-mix(in srgb, var(--warning-mark) 55%, transparent);
  background: var(--warning-soft);
  scroll-margin: 6rem;
}

button:not(.ghost) {
  border: 1px solid color-mix(in srgb, var(--warning-mark) 55%, transparent);
  background: var(--card);
}

button:not(.ghost):hover { border-color: var(--warning) }
h2 { color: var(--warning) }
