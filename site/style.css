@import "stet/look";

@palette { color: #c81e6e; gray: warm; buttons: ink }

:root {
  --font-heading: "Iowan Old Style", "Palatino Linotype", Palatino, "Liberation Serif", serif;
  --radius: 8px;

  /* Paper stays white in dark mode, so what's drawn on it has fixed colors. */
  --paper: #fffdf8;
  --on-paper: #2a2623;
  --ordered: #c81e6e;
  --free: #06707e;
  --free-tint: #c9f0f3;
  --marker: #ffd53d;
  --cover: #8d6c42;
  --thread: #d9482b;
  --hatching: repeating-linear-gradient(135deg, #0000001c 0 1px, transparent 0 6px);
  --mat: #24383b;
  --on-mat: #e4eeec;
}

html, body { background: light-dark(#f7f4ee, #171514); }

.app {
  display: grid;
  grid-template-columns: 17.5rem minmax(0, 1fr);
  gap: 1.1rem 1.75rem;
  max-width: 104rem;
  margin: 0 auto;
  padding: 0 1.5rem 2.5rem;
}

main { display: grid; grid-template-columns: minmax(0, 1fr); gap: 1.1rem; align-content: start; }

[role="tabpanel"] { padding-top: 0.9rem; }

.workbench { display: grid; grid-template-columns: minmax(0, 1fr) 23rem; gap: 1.25rem; align-items: start; }
.column { display: grid; grid-template-columns: minmax(0, 1fr); gap: 0.9rem; }

.panel, .mat { display: grid; grid-template-columns: minmax(0, 1fr); gap: 0.7rem; padding: 1rem; border-radius: 12px; }
.panel { border: 1px solid var(--border); background: var(--card); }
.panel h2 { margin: 0; font-size: 1.2rem; }
.panel p { margin: 0; }

/* The booklet and the sheets lie on a cutting mat. */
.mat {
  background:
    linear-gradient(#ffffff0d 1px, transparent 0) center / 24px 24px,
    linear-gradient(to right, #ffffff0d 1px, transparent 0) center / 24px 24px,
    var(--mat);
  color: var(--on-mat);
}

/* A disabled page hears no press, so it mustn't get the click if that press enables it. */
:is(.book, .flat) button:disabled { pointer-events: none; }

.mat-controls { display: flex; gap: 0.6rem; align-items: center; background: none; white-space: nowrap; }
.mat-controls input[type="range"] { flex: 1; min-width: 0; accent-color: var(--marker); }
.mat-controls .page-field { width: 3.6rem; text-align: center; }

@media (max-width: 76rem) {
  .workbench { grid-template-columns: minmax(0, 1fr); }
}

@media (max-width: 52rem) {
  .app { grid-template-columns: minmax(0, 1fr); padding-inline: 1rem; }
}

@media print {
  html, body { background: none; }
  .app { display: block; padding: 0; }
  .app :is(.masthead, .job-form, [role="tablist"]), .app:has(.ticket) .summary { display: none !important; }
}
