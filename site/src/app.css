.page { display: grid; grid-template-columns: minmax(0, 1fr); gap: 1rem; max-width: 78rem; margin: auto; padding: 1.25rem clamp(1rem, 3vw, 2rem) 4rem; }

header { display: flex; flex-wrap: wrap; align-items: center; gap: 0.75rem; }
hgroup { flex: 1 1 15rem; }
hgroup p { margin: 0; }
h1 { font-size: clamp(1.3rem, 4vw, 1.7rem); }

.logo {
  display: grid;
  place-items: center;
  width: 3rem;
  height: 3rem;
  border-radius: 50%;
  background: var(--primary);
  color: var(--primary-foreground);
  font-size: 1.5rem;
}

.interview { display: grid; grid-template-columns: minmax(0, 1fr); gap: 2.5rem; align-items: start; }
aside { display: grid; gap: 1rem; }

main { outline: none; }

footer {
  position: sticky;
  bottom: 0;
  display: flex;
  align-items: center;
  justify-content: space-between;
  gap: 0.5rem;
  margin-top: 1rem;
  padding: 0.75rem 0;
  border-top: 1px solid var(--border);
  background: var(--paper);
}

.tally { color: var(--muted-foreground); }

@media (min-width: 62rem) {
  .interview { grid-template-columns: minmax(0, 1fr) 31rem; }
}
