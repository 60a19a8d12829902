.huddle { display: grid; gap: 0.75rem; }

ol { margin: 0; padding-left: 1.6rem; }
li::marker { color: var(--primary-text); font-weight: 700; }
