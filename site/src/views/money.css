.panel > header, header .row { flex-wrap: nowrap; gap: 0 }
h3 { margin: 0 }

/* A container query can't read a variable's size, so 1em here is the longest label's width. */
.months {
  --label-size: clamp(0.6rem, 1.6vw, 0.78rem);
  container-type: inline-size;
  display: flex;
  gap: clamp(2px, 1vw, 0.75rem);
  margin: 0;
  padding: 0 0 1.5rem;
  font-size: calc(var(--label-length) * 0.64 * var(--label-size));
  list-style: none;
}

.months li {
  position: relative;
  display: flex;
  flex: 1;
  align-items: end;
  height: 7.2rem;
  margin: 1.3rem 0 0;
}

.bar {
  position: relative;
  width: 100%;
  min-height: 1px;
  border-radius: 5px 5px 0 0;
  background: var(--chart-1);
}

.bar span, .months small {
  position: absolute;
  left: 50%;
  translate: -50%;
  font-size: var(--label-size);
}

.bar span { bottom: 100%; font-weight: 600; white-space: nowrap }
.months small { top: calc(100% + 0.25rem); color: var(--muted-foreground) }

/* Twelve labels that won't fit side by side are turned upright. */
@container (width < 12em) {
  .months li { margin-top: 1em }
  .bar span { bottom: calc(100% + 0.2rem); line-height: 1; writing-mode: vertical-rl; rotate: 180deg }
}

.open .bar { filter: brightness(1.25) }

/* A press goes through the card, to whatever it covers. */
.panel :global(#month-card) { pointer-events: none }
#month-figures p { margin: 0 }

/* The shares are set like a till receipt. */
.shares {
  display: block;
  margin: 0;
  padding: 0.9rem 1.1rem;
  border-radius: 12px;
  background: var(--paper);
  font-variant-numeric: tabular-nums;
}

.shares div { display: flex; align-items: baseline; gap: 0.5rem; padding-block: 0.15rem }
.shares div::after { content: ""; flex: 1; border-bottom: 1px dotted var(--input) }
.shares dt { color: inherit; font: inherit }
.shares dd { order: 1; margin: 0 }
.shares div:last-child { margin-top: 0.4rem; font-weight: 700 }
