.job-form, .fields { display: grid; gap: 0.9rem; align-content: start; }
.pair { display: grid; grid-template-columns: 1fr 1fr; gap: 0.6rem; }
.leftovers { grid-template-columns: 3fr 2fr; }
input, select { width: 100%; min-width: 0; }
.sheet-hint { margin: 0.3rem 0 0; font-size: 0.8rem; }
.opener { display: none; }

/* A refusal comes as the field is left, so it mustn't move the control that's being pressed. */
.refusal { position: absolute; top: 100%; right: 0; margin: 0.15rem 0 0; font-size: 0.75rem; white-space: nowrap; }

/* This keeps room for a refusal, a note and a warning, for the same reason. */
.blanks-notes { min-height: 7em; margin-top: 0.3rem; font-size: 0.8rem; line-height: 1.4; }
.blanks-notes p { display: grid; margin: 0; }

@media (max-width: 52rem) {
  .opener { display: flex; justify-content: space-between; width: 100%; }
  .open .opener :global(svg) { rotate: 180deg; }
  .job-form:not(.open) .fields { display: none; }
}
