.outcome, .work, .jobs { display: grid; grid-template-columns: minmax(0, 1fr); gap: 1.75rem 2.5rem; }

@media print, (min-width: 62rem) {
  .work { grid-template-columns: minmax(0, 1fr) minmax(0, 1fr); align-items: start; }
}
