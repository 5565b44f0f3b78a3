.welcome {
  align-content: space-between;
  gap: 2rem;
  min-height: 45.6rem;
  padding: clamp(1rem, 4vw, 3rem);
}

h2 {
  font-size: clamp(1.7rem, 3.4vw, 2.7rem);
  font-weight: 800;
  letter-spacing: -0.03em;
  line-height: 1.1;
}

hgroup p { margin-top: 0.6rem; font-size: 1.1rem }

figure {
  display: grid;
  grid-template-columns: minmax(0, 1fr);
  gap: 1.25rem;
  margin: 0;
  padding: clamp(0.75rem, 2.5vw, 1.75rem);
  border-radius: 14px;
  background: var(--paper);
}

figcaption {
  font-size: 0.72rem;
  font-weight: 600;
  letter-spacing: 0.14em;
  text-transform: uppercase;
}

ul {
  display: grid;
  grid-template-columns: repeat(auto-fit, minmax(12rem, 1fr));
  gap: 1.5rem;
  margin: 0;
  padding: 0;
  list-style: none;
}

li { margin: 0; color: var(--muted-foreground) }

h3 {
  display: flex;
  align-items: center;
  gap: 0.5rem;
  margin-bottom: 0.3rem;
  color: var(--primary-text);
  font-size: 1rem;
}

.row { --gap: 1rem }

button {
  height: 2.9rem;
  padding-inline: 1.25rem;
  border: 0;
  background: var(--glow);
  color: #2b2000;
  font-size: 1rem;
  font-weight: 600;
}

button:hover { filter: brightness(0.95) }
