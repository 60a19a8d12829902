/* The dashes and the hollow dots set what's forecast apart from what has been confirmed. */
.forecast { display: grid; gap: 0.6rem; padding: 0.9rem 1rem; border: 1px dashed var(--muted-foreground); border-radius: var(--radius); }

p, ol { max-width: none; margin: 0; }
small, .basis { color: var(--muted-foreground); }

.timeline li {
  --tone: var(--bad);
  position: relative;
  display: grid;
  grid-template-columns: 5.5rem minmax(0, 14rem) auto;
  gap: 0 0.75rem;
  max-width: none;
  margin-left: 0.45rem;
  padding: 0 0 0.7rem 1.1rem;
  border-left: 2px solid var(--border);
  break-inside: avoid;
}

.timeline li:last-child { padding-bottom: 0; border-left-color: transparent; }
.timeline .shorter { --tone: var(--moved); }
.timeline .full { --tone: var(--good); }

li::before { content: ""; position: absolute; top: 0.3rem; left: calc(-0.45rem - 1px); box-sizing: border-box; width: 0.9rem; height: 0.9rem; border: 2px solid var(--tone); border-radius: 50%; background: var(--card); }

.at, .takings { font-variant-numeric: tabular-nums; white-space: nowrap; }
.decision { color: var(--tone); font-weight: 600; }
li small { grid-column: 2 / -1; }

@media (max-width: 36rem) {
  .timeline li { grid-template-columns: 1fr auto; }
  .takings { grid-area: 1 / 2; }
  .decision, li small { grid-column: 1 / -1; }
}

@media print {
  .forecast { display: block; margin-top: 1rem; }
  .basis, .timeline { margin-block: 0.4rem; }
}
