.pump {
  padding: 0.5rem;
  border-radius: 32px 32px 18px 18px;
  background: linear-gradient(160deg, #14655f, var(--pump) 40%);
  box-shadow: 0 14px 30px -18px #03201e;
}

form {
  display: grid;
  gap: 0.9rem;
  max-width: none;
  padding: 1rem;
  border-radius: 12px;
  background: var(--card);
}

form:focus { outline: none }
.save { display: flex; align-items: center; gap: 1rem }
.save span { overflow-wrap: anywhere }
button.primary { flex: 1 0 auto; height: 2.9rem; font-size: 1rem }
