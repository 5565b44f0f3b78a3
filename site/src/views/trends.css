.legend {
  display: flex;
  flex-wrap: wrap;
  justify-content: center;
  gap: 0.25rem 1.5rem;
  margin: 0;
  padding: 0;
  color: var(--muted-foreground);
  font-size: 0.8rem;
}

.legend:not(:has(li)) { display: none }
.legend li { display: flex; align-items: center; gap: 0.4rem; margin: 0 }
.legend li::before { content: ""; width: 0.8rem; height: 0.8rem }
.legend li.past::before { width: 1.4rem; height: 0; border-top: 2px dashed var(--input) }
.doubtful::before { border: 2.5px solid var(--warning-mark); border-radius: 50% }
.gap::before { background: var(--destructive); opacity: 0.25 }

.stretch {
  display: grid;
  grid-template-columns: minmax(0, 1fr);
  gap: 0.9rem;
  padding: 0.75rem clamp(0.75rem, 2vw, 1.25rem) 1.1rem;
  border-radius: 12px;
  background: var(--paper);
}

.stretch header { display: flex; align-items: center }
.stretch h3 { flex: 1; margin: 0 }
.stretch q { text-align: center; overflow-wrap: anywhere }
.stretch .row { justify-content: center }
.stretch .row button { border: 1px solid var(--input); background: var(--card) }
