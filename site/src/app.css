.page { display: flex; flex-direction: column; gap: 1rem; max-width: 78rem; margin: auto; padding: 1.25rem clamp(1rem, 3vw, 2rem) 4rem; }

.interview { display: grid; grid-template-columns: minmax(0, 1fr); gap: 2.5rem; align-items: start; }
aside { display: grid; gap: 1rem; }

main { outline: none; }

footer {
  display: flex;
  align-items: center;
  justify-content: space-between;
  gap: 0.5rem;
  margin-top: 1rem;
  padding: 0.75rem 0;
  border-top: 1px solid var(--border);
  background: var(--paper);
}

.pinned { position: sticky; bottom: 0; }
.caveat { text-align: center; }
.tally, .caveat { color: var(--muted-foreground); }

@media (min-width: 62rem) {
  .interview { grid-template-columns: minmax(0, 1fr) 31rem; }
}

@media (min-width: 62rem) and (min-height: 48rem) {
  aside { position: sticky; top: 0.5rem; }
}

@media print {
  .page { display: block; padding: 0; }
  main { margin-top: 1rem; }
}
