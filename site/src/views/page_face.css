/* A page fills its parent. Its pictures are gray until color is ordered. */
.face {
  --chroma: 0;
  position: absolute;
  inset: 0;
  container-type: size;
  overflow: hidden;
  background: var(--paper);
  color: var(--on-paper);
}

.ink-color { --chroma: 1; }
.ink-blank { background: var(--hatching), var(--paper); }
.cover-page::after { content: ""; position: absolute; inset: 0; border: 2cqmin solid var(--cover); }

.layout { position: absolute; inset: 8cqmin 8cqmin 14cqmin; display: grid; gap: 5cqmin; }
.bleed { inset: 0; grid-template: minmax(0, 1fr) / minmax(0, 1fr); }
.feature { grid-template: minmax(0, 3fr) 1fr / minmax(0, 1fr); }
.listing { grid-template: repeat(2, minmax(0, 1fr)) / repeat(2, minmax(0, 1fr)); }

svg { width: 100%; height: 100%; }
svg * { fill-rule: evenodd; }
.wall { fill: oklch(0.85 calc(0.09 * var(--chroma)) var(--hue)); }
.sun { fill: oklch(0.93 calc(0.14 * var(--chroma)) 95); }
.shelf { fill: oklch(0.66 calc(0.14 * var(--chroma)) var(--hue)); }
.large { fill: oklch(0.52 calc(0.16 * var(--chroma)) calc(var(--hue) + 170)); }
.small { fill: oklch(0.36 calc(0.12 * var(--chroma)) calc(var(--hue) + 280)); }

.lines {
  background:
    linear-gradient(#5a5550 0 0) 0 0 / 45% 2.6cqmin no-repeat,
    linear-gradient(var(--paper) 0 0) 0 0 / 100% 5.5cqmin no-repeat,
    repeating-linear-gradient(#d6d2cb 0 1.1cqmin, transparent 0 3.4cqmin);
}

.title { position: absolute; inset: 4cqh 4cqw auto; font: 600 10cqmin/1 var(--font-heading); text-align: center; }
.blank-mark { position: absolute; inset: 22% 0 auto; color: #6b655e; font: italic 13cqmin/1 var(--font-heading); text-align: center; }

/* Small drawings of a page set --folio-size, so that its number can still be read. Those that
   turn it around set --folio-line, so that a 6 isn't taken for a 9. */
.folio {
  --size: var(--folio-size, max(4.5cqmin, 11px));
  position: absolute;
  inset: auto 4cqmin 3.5cqmin auto;
  min-width: 1.6em;
  padding: 0.2em 0.3em;
  border-radius: 0.3em;
  background: var(--paper);
  font: 700 var(--size) / 1 var(--font-sans);
  text-decoration: var(--folio-line, none);
  text-align: center;
}

.verso .folio { inset: auto auto 3.5cqmin 4cqmin; }
.ink-color .folio { background: var(--ordered); color: white; }
.ink-free .folio { background: var(--free-tint); color: var(--free); }

/* A name such as 80m has to fit on the narrowest page. */
.ink-blank .folio { padding-inline: 0.1em; font-size: min(var(--size), 38cqw); }
