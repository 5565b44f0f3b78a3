.figures { display: grid; grid-template-columns: repeat(3, minmax(0, 1fr)); gap: 1rem; margin: 0 }
.panel { align-content: start; gap: 0.1rem; padding-block: 1rem }
dt { font-weight: 550 }
dd { margin: 0 }

.figure {
  font-size: clamp(1.4rem, 2.6vw, 2rem);
  font-weight: 700;
  letter-spacing: -0.02em;
  line-height: 1.25;
}

.basis { font-size: 0.85rem }

@media (width < 600px) {
  .figures { grid-template-columns: repeat(2, minmax(0, 1fr)) }
  .panel:first-child { grid-column: 1 / -1 }
}
