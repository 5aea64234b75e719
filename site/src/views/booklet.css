.book {
  position: relative;
  width: min(94%, max(17.5rem, 100vh - 43rem) * var(--shape));
  aspect-ratio: var(--shape);
  margin: 0.5rem auto 0;
}

/* Glued and sewn books lie in the basic cover, which has no pages to turn. */
.basic:is(.glued, .sewn)::before { content: ""; position: absolute; inset: -4px -13px; border-radius: 3px; background: #b9976b; }

.page {
  position: absolute;
  top: 0;
  width: 50%;
  height: 100%;
  padding: 0;
  border-radius: 0;
  opacity: 1;
  box-shadow: 0 10px 22px #0007;
}

.left { left: 0; --outward: left; }
.right { left: 50%; --outward: right; }
.page:focus-visible { z-index: 1; outline: 3px solid var(--marker); }

/* These are the edges of the leaves underneath, and the shadow of the gutter. */
.page::before { content: ""; position: absolute; inset-block: 1px; width: var(--pile); background: repeating-linear-gradient(to right, #b8b1a5 0 1px, var(--paper) 0 2px); }
.left::before { right: 100%; }
.right::before { left: 100%; }
.page::after { content: ""; position: absolute; inset: 0; background: linear-gradient(to var(--outward), #0004, #0001 4%, transparent 14%); }

.stitches { position: absolute; inset: 0 auto 0 50%; display: grid; align-content: space-around; translate: -50%; pointer-events: none; }
.stitches i { width: 3px; height: 2rem; border-radius: 2px; background: #e9edf0; box-shadow: 0 0 0 1px #555; }
.sewn .stitches i { height: 3.2rem; background: var(--thread); box-shadow: none; }

.turn { display: none; }

@media (prefers-reduced-motion: no-preference) {
  .turn { display: block; position: absolute; inset: 0; z-index: 2; perspective: 90rem; pointer-events: none; }
  .page.arriving { opacity: 0; transition: none; }
}

/* A page that's hidden by the turn can't be pressed, but a press that came first can finish. */
.book:not(:has(.page:active)) .turn > div { pointer-events: auto; }

.covered, .backward .leaf { position: absolute; inset: 0 50% 0 0; }
.leaf, .backward .covered { position: absolute; inset: 0 0 0 50%; }
.leaf { --angle: -180deg; transform-origin: left; transform-style: preserve-3d; animation: turn 450ms ease-in-out forwards; }
.backward .leaf { --angle: 180deg; transform-origin: right; }
.leaf > div { position: absolute; inset: 0; backface-visibility: hidden; }
.leaf > div + div { transform: rotateY(180deg); }

@keyframes turn {
  to { transform: rotateY(var(--angle)); }
}

.captions { display: grid; grid-template-columns: 1fr 1fr; gap: 1.6rem; }
.caption { display: grid; align-content: start; margin: 0; font-size: 0.9rem; }
.caption:first-child { text-align: end; }
.caption small { color: inherit; opacity: 0.8; }

/* On a phone some captions wrap, which mustn't move the buttons under them. */
@media (max-width: 34rem) {
  .caption { min-height: 4.6em; font-size: 0.82rem; }
}
