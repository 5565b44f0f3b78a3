.road { display: flex; margin: 0; padding: 0; overflow-x: auto; list-style: none }
li { margin: 0; white-space: nowrap }

.stop {
  z-index: 1;
  display: grid;
  flex: none;
  align-content: start;
  justify-content: center;
  justify-items: center;
  width: 3.75rem;
  line-height: 1.35;
}

.stop small { color: var(--muted-foreground) }

.sign {
  display: grid;
  place-items: center;
  width: 2.75rem;
  height: 2.75rem;
  margin-bottom: 0.3rem;
  border: 2px solid var(--primary);
  border-radius: 50%;
  background: var(--primary);
  color: var(--primary-foreground);
  font-size: 1.15rem;
}

.partial .sign {
  background: linear-gradient(var(--card) 55%, color-mix(in srgb, var(--primary) 30%, var(--card)) 0);
  color: var(--primary-text);
}

/* Each leg runs under the signs at its ends. */
.leg {
  min-width: 4.5rem;
  margin-inline: -0.9rem;
  color: var(--muted-foreground);
  font-size: 0.8rem;
  text-align: center;
}

.leg::before {
  content: "";
  display: block;
  height: 1rem;
  margin: 0.875rem 0 0.1rem;
  background: repeating-linear-gradient(90deg, var(--glow) 0 10px, transparent 0 20px)
    center / 100% 2px no-repeat light-dark(#39423f, #4a5451);
}

.broken .leg::before { mask: linear-gradient(90deg, #000 15%, #0002 40% 60%, #000 85%) }

.sums {
  display: flex;
  flex-wrap: wrap;
  justify-content: center;
  gap: 0.25rem 2.5rem;
  color: var(--muted-foreground);
  font-size: 1rem;
}

.sums p { margin: 0 }
.sums b { color: var(--foreground) }
