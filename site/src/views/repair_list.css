.repairs { display: grid; gap: 0.5rem; outline: none; }
.job + h2, .together + h2 { margin-top: 0.75rem; }

.job {
  display: flex;
  flex-wrap: wrap;
  align-items: center;
  gap: 0.5rem 0.75rem;
  padding: 0.7rem 1rem;
  border: 1px solid var(--border);
  border-radius: var(--radius);
  background: var(--card);
  break-inside: avoid;
}

.words { display: grid; flex: 1; gap: 0.15rem; }
h3, p { margin: 0; }
.needed { color: var(--bad); font-weight: 700; }
.progress { font-weight: 600; }
.timing { color: var(--muted-foreground); }

.best { padding-block: 1rem; border: 2px solid var(--primary); }
.best .worth { color: var(--good); font-weight: 700; }
.best h3, .essential h3 { font: 700 1.2rem / 1.3 var(--font-heading); }
.essential { border: 2px solid var(--bad); background: var(--bad-wash); }
.ruled-out { border-style: dashed; background: none; }

@media print {
  .repairs { display: block; margin-bottom: 1rem; }
  .job { margin-block: 0.5rem; }
  .remedy { display: none; }
}
