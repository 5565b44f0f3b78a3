.panel.asking { border-color: color-mix(in srgb, var(--warning-mark) 55%, transparent); background: var(--warning-soft); scroll-margin: 6rem }
h2 { color: var(--warning) }
