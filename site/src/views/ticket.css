.ticket { --background: var(--card); gap: 1rem; padding: 1.25rem; }
header { padding-bottom: 0.8rem; border-bottom: 2px solid var(--foreground); }
h2, p { overflow-wrap: anywhere; }
dl, dd { margin: 0; }
dl { display: grid; grid-template-columns: minmax(0, 1fr); gap: 0.2rem; font-size: 0.9rem; }
dl > div { display: grid; grid-template-columns: 6.5rem 1fr; gap: 0.6rem; align-items: baseline; }
dt { color: var(--muted-foreground); font-weight: 400; }

.facts { display: grid; grid-template-columns: repeat(auto-fit, minmax(17rem, 1fr)); gap: 1rem 3rem; }
.costs > div { grid-template-columns: 1fr auto; font-variant-numeric: tabular-nums; }
.costs > div:last-child { margin: 0.3rem 0; padding-top: 0.4rem; border-top: 1px solid var(--border); font-size: 1.1rem; font-weight: 700; }

.color-facts { padding: 0.7rem 0.9rem; border-radius: var(--radius); background: var(--muted); }
.color-facts > div { grid-template-columns: minmax(0, 9.5rem) minmax(50%, 1fr); }
.ordered, .color-facts > :first-child dd { color: var(--primary-text); font-weight: 700; }
.free, .color-facts > :last-child dd { color: light-dark(var(--free), #6fd6e2); font-weight: 700; }

/* The table has to fit across a sheet of office paper. */
.ticket :global(.wrap) { min-width: 4rem; }
.ticket :global(td:not(.wrap)) { white-space: nowrap; }

@media print {
  .ticket { padding: 0; border: 0; }
  button { display: none; }
}
