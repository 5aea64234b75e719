svg { width: 100%; max-height: 15rem; overflow: visible; }
p { font-size: 0.82rem; text-align: center; }
path { fill: none; }
text { fill: var(--muted-foreground); font-size: 11px; }
.length { fill: var(--foreground); font-size: 14px; font-weight: 700; }
.page-creep { fill: var(--foreground); }

.section { stroke-width: var(--leaf); }
.tint-0 { stroke: light-dark(#3c5a5e, #a5c8cb); }
.tint-1 { stroke: light-dark(#c0a67e, #b9976b); }

.measure { stroke: var(--foreground); stroke-width: 0.8; }
.knife { stroke: var(--thread); stroke-dasharray: 4 3; }
.bookmark { fill: var(--marker); stroke: var(--on-paper); }
.staple { stroke: var(--foreground); stroke-width: 2.5; stroke-linecap: round; }
.glue { fill: #eeae2f; }
.thread { stroke: var(--thread); stroke-width: clamp(0.5px, var(--leaf) * 3, 2px); }
.cover { stroke: var(--cover); stroke-width: 3; stroke-linejoin: round; }

/* The drawing shrinks on a phone, so its words are set larger. */
@media (max-width: 34rem) {
  text, .length { font-size: 18px; }
}
