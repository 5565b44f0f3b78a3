.panel > header, header .row { flex-wrap: nowrap; gap: 0 }
h3 { margin: 0 }

.months {
  display: flex;
  gap: clamp(2px, 1vw, 0.75rem);
  height: 10rem;
  margin: 0;
  padding: 1.3rem 0 1.5rem;
  list-style: none;
}

.months li { position: relative; display: flex; flex: 1; align-items: end; margin: 0 }

.bar {
  position: relative;
  width: 100%;
  min-height: 1px;
  border-radius: 5px 5px 0 0;
  background: var(--chart-1);
}

.bar span, .months small {
  position: absolute;
  left: 50%;
  translate: -50%;
  font-size: clamp(0.6rem, 1.6vw, 0.78rem);
}

.bar span { bottom: 100%; font-weight: 600 }
.months small { top: calc(100% + 0.25rem); color: var(--muted-foreground) }

.open .bar { filter: brightness(1.25) }

/* A press goes through the card, to whatever it covers. */
.panel :global(#month-card) { pointer-events: none }
#month-figures p { margin: 0 }

/* The shares are set like a till receipt. */
.shares {
  display: block;
  margin: 0;
  padding: 0.9rem 1.1rem;
  border-radius: 12px;
  background: var(--paper);
  font-variant-numeric: tabular-nums;
}

.shares div { display: flex; align-items: baseline; gap: 0.5rem; padding-block: 0.15rem }
.shares div::after { content: ""; flex: 1; border-bottom: 1px dotted var(--input) }
.shares dt { color: inherit; font: inherit }
.shares dd { order: 1; margin: 0 }
.shares div:last-child { margin-top: 0.4rem; font-weight: 700 }
