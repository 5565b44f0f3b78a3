.panel :global(tr) { --row-background: var(--card) }
.car { font-weight: 600; overflow-wrap: anywhere }
