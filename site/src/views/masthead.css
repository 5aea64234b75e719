.masthead {
  grid-column: 1 / -1;
  display: flex;
  gap: 0.7rem;
  align-items: center;
  padding: 0.7rem 0;
  border-bottom: 1px solid var(--border);
}

.masthead h1 { margin: 0 auto 0 0; font-size: 1.4rem; line-height: 1.1; }

.inks { display: flex; isolation: isolate; }
.inks i { width: 1.2rem; height: 1.2rem; border-radius: 50%; background: #19b5e6; mix-blend-mode: multiply; }
.inks i + i { margin-inline-start: -0.5rem; background: #f0439a; }
.inks i:last-child { background: var(--marker); }

@media (max-width: 52rem) {
  .masthead { gap: 0.2rem; }
  .masthead h1 { margin-inline-start: 0.3rem; font-size: 1.1rem; }
}
