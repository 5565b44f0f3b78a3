.fields {
  display: grid;
  grid-template-columns: repeat(2, minmax(0, 1fr));
  align-items: end;
  gap: 0.75rem;
}

.whole-row { grid-column: 1 / -1 }

/* These are large enough for a thumb, and for a phone not to zoom in on them. */
input:not([type="checkbox"]), select { width: 100%; min-width: 0; height: 2.6rem; font-size: 1rem }

.segmented { display: flex; width: 100%; height: 2.6rem }
.segmented button { flex: 1; height: auto }

.tank {
  width: 0.75rem;
  height: 1rem;
  border: 1.5px solid;
  border-radius: 3px;
  background: linear-gradient(transparent 55%, currentColor 0);
}

.tank.full { background: currentColor }
[aria-pressed="true"] .tank { color: var(--primary-text) }
