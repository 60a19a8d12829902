ol { display: grid; gap: 0.5rem; }
li { border: 1px dashed var(--input); border-radius: var(--radius); }
h3 { font: 700 1.3rem / 1.25 var(--font-heading); outline: none; }

.current {
  display: grid;
  gap: 1rem;
  padding: 1.25rem;
  border: 2px solid var(--primary);
  background: var(--card);
  box-shadow: 0 10px 24px -16px #0008;
}

.folded { display: flex; align-items: center; gap: 0.75rem; padding: 0.55rem 0.5rem 0.55rem 0.9rem; color: var(--muted-foreground); }
.folded div { display: grid; flex: 1; line-height: 1.35; }
.mark { display: grid; font-size: 1.15rem; }

.answered { border: 1px solid var(--border); background: var(--card); }
.answered .mark { color: var(--good); }
.answer { color: var(--foreground); }
