.cars { display: flex; flex: 1; align-items: start; gap: 0.5rem; min-width: 0; margin-inline: 1.5rem }

@media (width < 960px) {
  .cars { flex-basis: 100%; order: 1; justify-content: space-between; margin: 0 }
}

.cars > :global(button) { flex: none; min-width: 2.75rem; height: 2.75rem }

/* The tabs wrap, and each is big enough for a thumb. */
.car-tabs { flex-wrap: wrap; gap: 0.5rem; min-width: 0; border: 0; box-shadow: none; overflow: visible }

/* On a phone they scroll past three rows. An edge has a line while there are more beyond it. */
@media (width < 960px) {
  .car-tabs {
    max-height: 11.5rem;
    margin: -0.25rem;
    padding: 0.25rem;
    overflow-y: auto;
    background:
      linear-gradient(var(--paper) 0 0) top / 100% 4px no-repeat local,
      linear-gradient(var(--paper) 0 0) bottom / 100% 4px no-repeat local,
      linear-gradient(var(--input) 0 0) top / 100% 1px no-repeat,
      linear-gradient(var(--input) 0 0) bottom / 100% 1px no-repeat;
    scrollbar-width: thin;
  }
}

.car-tabs :global([role=tab]) {
  max-width: 100%;
  height: auto;
  min-height: 2.75rem;
  padding: 0.25rem 1rem;
  border: 1px solid var(--border);
  border-radius: 1.4rem;
  background: var(--card);
  box-shadow: none;
  color: var(--foreground);
}

.car-tabs :global([role=tab][aria-selected=true]) {
  border-color: transparent;
  background: var(--primary);
  color: var(--primary-foreground);
}

.name { white-space: normal; overflow-wrap: anywhere }

input { height: 2.6rem; font-size: 1rem }
