.stage { position: relative; aspect-ratio: 100 / 42; container-type: inline-size; pointer-events: none; }
.packet { --folio-size: 15px; position: absolute; top: 50%; left: 50%; translate: -50% -50%; perspective: 190cqw; }

.half {
  position: absolute;
  inset: 0;
  display: grid;
  grid-template: repeat(var(--rows), 1fr) / repeat(var(--columns), 1fr);
  transform-style: preserve-3d;
}

.top_down { transform: translateY(calc(var(--part) * -25%)); }
.top_down .moving { transform: rotateX(calc(var(--part) * -180deg)); }
.left_over_right { transform: translateX(calc(var(--part) * -25%)); }
.left_over_right .moving { transform: rotateY(calc(var(--part) * 180deg)); }
.right_over_left { transform: translateX(calc(var(--part) * 25%)); }
.right_over_left .moving { transform: rotateY(calc(var(--part) * -180deg)); }

.pile { position: relative; transform-style: preserve-3d; }
.top, .bottom { position: absolute; inset: 0; border: 1px solid #a39c90; backface-visibility: hidden; }
.bottom { transform: rotateY(180deg); }
.upside-down { --folio-line: underline; rotate: 180deg; }

.instruction { margin: 0; font-size: 0.9rem; font-weight: 600; text-align: center; }
button { min-width: 6rem; }
