.checklist { display: grid; gap: 1.1rem; }

.samples { --gap: 0.5rem; }

fieldset { display: block; margin: 0; padding: 0; border: 0; }
legend { margin-bottom: 0.45rem; }
legend .eyebrow { margin-right: 0.4rem; }

.tiles { display: grid; grid-template-columns: repeat(auto-fill, minmax(12.5rem, 1fr)); gap: 0.5rem; }

.tile {
  display: flex;
  align-items: center;
  gap: 0.6rem;
  padding: 0.5rem 0.7rem;
  border: 1px solid var(--border);
  border-radius: var(--radius);
  background: var(--card);
  cursor: pointer;
}

.tile:hover { border-color: var(--bad); }
.picture { display: grid; font-size: 1.25rem; color: var(--primary-text); }
.words { display: grid; flex: 1; line-height: 1.25; font-size: 0.9rem; }

/* A tick would read as a pass, so a marked box shows a cross. */
input:checked {
  --stroke: transparent 42%, var(--card) 42% 58%, transparent 58%;
  border-color: var(--bad);
  background:
    linear-gradient(45deg, var(--stroke)) center / 60% 60% no-repeat,
    linear-gradient(-45deg, var(--stroke)) center / 60% 60% no-repeat var(--bad);
}

input::before, input::after { content: none; }

.failed { border-color: var(--bad); background: var(--bad-wash); }
.failed small, .failed .picture { color: var(--bad); }

@media (max-width: 30rem) {
  .tiles { grid-template-columns: 1fr 1fr; }
  .picture { display: none; }
}
