.display {
  margin: 0.6rem 0.6rem 1rem;
  padding: 0.9rem 1.1rem;
  border-radius: 18px 18px 10px 10px;
  background: #07201f;
  box-shadow: inset 0 2px 10px #000a, 0 1px 0 #fff2;
  color: #a9d3cd;
}

.display p { margin: 0 }

h2 { color: inherit; font-size: 0.72rem; letter-spacing: 0.14em; text-transform: uppercase }

.digits {
  color: var(--glow);
  font: 700 3.1rem/1.15 ui-monospace, "SF Mono", Menlo, Consolas, monospace;
  text-align: end;
  text-shadow: 0 0 18px #ffc85755;
  word-spacing: -0.4em;
  overflow-wrap: anywhere;
}

.digits small { color: inherit; font-size: 1rem }
.detail { font-size: 0.85rem; text-align: end }
