.bindings { display: grid; gap: 0.4rem; }
.heading { display: flex; align-items: center; justify-content: space-between; height: 1.5rem; font-weight: 500; }

.binding {
  display: grid;
  grid-template-columns: auto 1fr auto;
  gap: 0 0.6rem;
  align-items: center;
  padding: 0.55rem 0.7rem;
  border: 1px solid var(--border);
  border-radius: var(--radius);
  background: var(--card);
  text-align: start;
}

.binding small { grid-column: 2 / -1; color: var(--muted-foreground); font-size: 0.78rem; }
.binding[aria-pressed="true"] { border-color: var(--foreground); box-shadow: 0 0 0 1px var(--foreground); }
.binding:disabled { border-style: dashed; background: none; color: var(--muted-foreground); opacity: 1; }
