.season { --tone: var(--chart-1) }
.decline { --tone: var(--destructive) }
.decline h2 { color: var(--tone) }

.sides {
  display: grid;
  grid-template-columns: repeat(auto-fit, minmax(15rem, 1fr));
  gap: 0.75rem 2.5rem;
}

dl { display: grid; grid-template-columns: 1fr; gap: 0.5rem; margin: 0 }
dl div { display: grid; grid-template-columns: 1fr auto; gap: 0.1rem }
dt { color: var(--muted-foreground); font-weight: 400 }
dd { margin: 0; font-weight: 650 }

.bar { grid-column: 1 / -1; height: 0.5rem; border-radius: 4px; background: var(--input) }
dl div:first-child .bar { background: var(--tone) }
