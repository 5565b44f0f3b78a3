.page {
  display: grid;
  grid-template-columns: minmax(0, 1fr);
  gap: 1rem;
  max-width: 84rem;
  margin-inline: auto;
  padding: 1rem clamp(0.75rem, 2.5vw, 2rem) 3rem;
}

header { align-items: start; gap: 0.5rem 0 }

h1 {
  display: flex;
  align-items: center;
  gap: 0.5rem;
  color: var(--primary-text);
  font-size: 1.6rem;
  line-height: 2.75rem;
  font-weight: 800;
  letter-spacing: -0.03em;
}

.one-car, .report {
  display: grid;
  grid-template-columns: minmax(0, 1fr);
  align-items: start;
  gap: 1rem;
}

.one-car[hidden] { display: none }

@media (width >= 960px) {
  .one-car { grid-template-columns: 23rem minmax(0, 1fr); gap: 1.5rem }
}

/* The pump follows the page only where all of it fits in the window. */
@media (width >= 960px) and (height >= 780px) {
  .island { position: sticky; top: 1rem }
}
