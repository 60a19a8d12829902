.checklist { display: grid; gap: 1.1rem; }

.samples { --gap: 0.5rem; }

fieldset { display: block; margin: 0; padding: 0; border: 0; }
legend { margin-bottom: 0.45rem; }
legend .eyebrow { margin-right: 0.4rem; }

.tiles { display: grid; grid-template-columns: repeat(auto-fill, minmax(12.5rem, 1fr)); gap: 0.5rem; }

.tile {
  display: grid;
  grid-template-columns: 1fr 1fr;
  align-items: center;
  gap: 0.4rem;
  padding: 0.5rem 0.6rem;
  border: 1px solid var(--border);
  border-radius: var(--radius);
  background: var(--card);
  line-height: 1.25;
}

.subject { display: flex; grid-column: span 2; align-items: center; gap: 0.6rem; }
.picture { display: grid; font-size: 1.25rem; color: var(--primary-text); }
.words { display: grid; font-size: 0.9rem; }

.mark { display: flex; align-items: center; justify-content: center; gap: 0.3rem; min-height: 2.2rem; font-size: 0.85rem; font-weight: 600; }
.pass { --tone: var(--good); }
.fail { --tone: var(--bad); grid-column: -2; }
span.mark { color: var(--tone); font-weight: 400; }

label.mark { border: 1px solid var(--border); border-radius: 7px; background: var(--card); cursor: pointer; }
label.mark:hover, label.mark:has(:checked) { border-color: var(--tone); color: var(--tone); }

.mark input { margin: 0; print-color-adjust: exact; }
.mark input:checked { border-color: var(--tone); background-color: var(--tone); }

/* A tick would read as a pass, so a failure shows a cross. */
.fail input:checked {
  --stroke: transparent 42%, var(--card) 42% 58%, transparent 58%;
  background:
    linear-gradient(45deg, var(--stroke)) center / 60% 60% no-repeat,
    linear-gradient(-45deg, var(--stroke)) center / 60% 60% no-repeat var(--bad);
}

.fail input::before, .fail input::after { content: none; }

/* There's room for "Not checked" even once it has gone, so no tile moves under the lead's finger. */
.tile:has(label.pass) .subject { min-height: 3.5rem; }
.unchecked { border: 1px dashed var(--moved); }
.to-do { color: var(--moved); font-weight: 700; }

.failed { border-color: var(--bad); background: var(--bad-wash); }
.failed small, .failed .picture { color: var(--bad); }

@media (max-width: 30rem) {
  .tile { grid-template-columns: 1fr 5.2rem 5.2rem; }
  .subject { grid-column: 1; }
  .picture { display: none; }
  .mark { min-height: 2.6rem; }
}

@media print {
  .samples { display: none; }
}
