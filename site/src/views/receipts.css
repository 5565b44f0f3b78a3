.panel :global(tr) { --row-background: var(--card) }

time { white-space: nowrap }

small {
  display: block;
  color: var(--muted-foreground);
  font-weight: 400;
  line-height: 1.2;
  overflow-wrap: anywhere;
}
