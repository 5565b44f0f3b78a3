@import "stet/look";

@palette { color: #0f766e; gray: warm }

:root {
  --radius: 10px;
  --paper: light-dark(#f5f1e8, #12100e);
  --pump: #0e4a47;
  --glow: #ffc857;
}

html, body { background: var(--paper) }

.panel {
  display: grid;
  grid-template-columns: minmax(0, 1fr);
  gap: 1rem;
  padding: clamp(1rem, 2.5vw, 1.5rem);
  border: 1px solid var(--border);
  border-radius: 16px;
  background: var(--card);
}

.panel h2 { margin: 0 }

.panel > header {
  display: flex;
  flex-wrap: wrap;
  align-items: center;
  justify-content: space-between;
  gap: 0.5rem 1rem;
}

/* A callout is a panel with something to tell the driver. */
.callout { gap: 0.6rem; padding-block: 1.1rem }
.callout h2 { display: flex; align-items: center; gap: 0.5rem }
.callout p { margin: 0 }
