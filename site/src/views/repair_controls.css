.controls { display: flex; flex: 1 0 100%; flex-wrap: wrap; align-items: center; justify-content: space-between; gap: 0.5rem 1rem; max-width: none; }
.controls > small { flex-basis: 100%; }

.minutes, label { display: flex; align-items: center; gap: 0.4rem; }
label { color: var(--muted-foreground); font-size: 0.85rem; }
input { width: 4rem; text-align: right; }

@media (max-width: 30rem) {
  .segmented { display: flex; flex: 1 0 100%; }
  .segmented button { flex: 1; padding-inline: 0.25rem; }
  button, input { min-height: 2.5rem; }
}

@media print {
  .controls { display: none; }
}
