.sides { display: grid; grid-template-columns: repeat(auto-fit, minmax(15rem, 1fr)); gap: 1rem; }
figure { display: grid; gap: 0.4rem; justify-items: center; margin: 0; }
figcaption, p { margin: 0; font-size: 0.82rem; text-align: center; }

/* A strip along the edge shows the inks, as it does on a real press sheet. */
.flat {
  --folio-size: 12px;
  --strip: #222 0 8px, #999 0 16px;
  display: grid;
  grid-template-columns: repeat(var(--columns), 1fr);
  gap: 3px;
  width: min(100%, (9rem + 2rem * var(--rows)) * var(--shape) * var(--columns) / var(--rows));
  padding: 7px 7px 16px;
  background: repeating-linear-gradient(to right, var(--strip)) 50% calc(100% - 5px) / 60% 5px no-repeat, #f1ede4;
  box-shadow: 0 1px 4px #0004;
}

.has-color { --strip: #19b5e6 0 8px, #f0439a 0 16px, var(--marker) 0 24px, #222 0 32px; }
.has-panel { grid-template-columns: 1fr minmax(2px, var(--panel)) 1fr; gap: 1px; }
.spine-panel { background: var(--cover); }
.slot { position: relative; height: auto; min-height: 0; aspect-ratio: var(--shape); padding: 0; border-radius: 0; opacity: 1; }
.upside-down { --folio-line: underline; rotate: 180deg; }
