.summary { display: grid; grid-template-columns: repeat(auto-fit, minmax(7rem, 1fr)); gap: 0.8rem 0; margin: 0; }
.summary > div { padding: 0 0.2rem 0 0.7rem; border-inline-start: 2px solid var(--border); }
.summary > div:last-child { border-color: var(--foreground); }
dt, .detail { color: var(--muted-foreground); font-size: 0.8rem; }
dd { margin: 0; }
.figure { font: 600 clamp(1.1rem, 1.9vw, 1.6rem)/1.25 var(--font-heading); font-variant-numeric: lining-nums; }
