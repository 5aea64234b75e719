.legend, ol { margin: 0; padding: 0; list-style: none; }
.legend { display: flex; flex-wrap: wrap; gap: 0.2rem 0.7rem; font-size: 0.75rem; }
.legend li { display: flex; gap: 0.3rem; align-items: center; margin: 0; }
.legend .tile { width: 0.8rem; height: 0.8rem; }

/* The padding leaves room for the ring round an open page. */
.page-map { --sign: 1.65rem; max-height: 30rem; margin: -3px; overflow-y: auto; scroll-padding-bottom: var(--sign); }
ol { display: grid; gap: 0.55rem; padding: 3px; }
.signature { display: grid; gap: 4px; margin: 0; }
h3 { margin: 0; font: 600 0.82rem var(--font-sans); }
h3 small { color: var(--muted-foreground); font-size: 0.75rem; font-weight: 400; }

/* The sign stays at the foot of the box until the end of the map arrives, and covers it. */
.more-below {
  position: sticky;
  bottom: 0;
  display: flex;
  gap: 0.3rem;
  align-items: center;
  justify-content: center;
  height: var(--sign);
  border: solid transparent;
  border-width: 2px 3px 1px;
  border-radius: 6px;
  background: var(--mat) padding-box;
  color: var(--on-mat);
  font-size: 0.78rem;
  font-weight: 600;
}

.map-end { position: relative; height: var(--sign); margin-top: calc(-1 * var(--sign)); background: var(--card); }

.side-row { display: grid; grid-template-columns: 3.1rem 1fr; align-items: center; color: var(--muted-foreground); font-size: 0.75rem; }
.two-rows .side-row + .side-row { margin-block: 3px 0.4rem; padding-top: 7px; border-top: 1px dotted var(--muted-foreground); }
.has-color > span { color: var(--primary-text); font-weight: 600; }
.tiles { display: grid; grid-template-columns: repeat(8, minmax(0, 1fr)); gap: 4px; }

.tile {
  height: 1.65rem;
  min-height: 0;
  padding: 0;
  border: 1px solid light-dark(#cfc9bf, #57514a);
  border-radius: 3px;
  background: light-dark(#eeebe5, #322e2a);
  color: var(--foreground);
  font-size: 0.78rem;
  font-variant-numeric: tabular-nums;
  text-align: center;
}

button.tile:hover { filter: brightness(0.92); }
.tile.ink-color { border-color: var(--ordered); background: var(--ordered); color: white; font-weight: 700; }
.tile.ink-free { border-color: var(--free); background: var(--free-tint); color: var(--free); font-weight: 700; }
.tile.ink-blank { border: 1px dashed #8a8379; background: var(--hatching), var(--paper); color: var(--on-paper); font-style: italic; }
.tile.long-name { font-size: 0.64rem; letter-spacing: -0.04em; }
.tile.open { box-shadow: 0 0 0 2.5px var(--marker); }
