@media screen {
  .decision-step, .work, .jobs { display: grid; grid-template-columns: minmax(0, 1fr); gap: 1.75rem 2.5rem; }
}

@media screen and (min-width: 62rem) {
  .work { grid-template-columns: minmax(0, 1fr) minmax(0, 1fr); align-items: start; }
}

/* Floats run on from sheet to sheet, where a grid's whole row may be put off until the next. */
@media print {
  .work { display: flow-root; margin-block: 1rem; }
  .jobs { float: left; width: 38%; }
  .kitchen { float: right; width: 60%; }
  .notice { margin-bottom: 1rem; }
}
