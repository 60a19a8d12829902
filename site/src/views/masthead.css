header { display: flex; flex-wrap: wrap; align-items: center; gap: 0.75rem; }
hgroup { flex: 1 1 15rem; }
hgroup p { margin: 0; }
h1 { font-size: clamp(1.3rem, 4vw, 1.7rem); }

.logo {
  display: grid;
  place-items: center;
  width: 3rem;
  height: 3rem;
  border-radius: 50%;
  background: var(--primary);
  color: var(--primary-foreground);
  font-size: 1.5rem;
}

.opening-time { display: flex; align-items: center; gap: 0.5rem; font-weight: 600; white-space: nowrap; }
.opening-time input { width: auto; background: var(--card); font-weight: 600; }

.countdown { display: flex; align-items: center; gap: 0.25rem; border: 1px solid var(--border); border-radius: var(--radius); background: var(--card); font-weight: 600; font-variant-numeric: tabular-nums; }
.late { color: var(--bad); }

.carried { max-width: none; margin: 0; padding-left: 0.75rem; border-left: 3px solid var(--moved); }

/* It stays in view, since the change that wasn't saved may be far down the page. */
.unsaved { position: sticky; top: 0; z-index: 2; border-color: var(--bad); background: var(--bad-wash); }
.unsaved p { max-width: none; }

/* On paper, the stamp at the top of each sheet says it. */
@media print {
  .carried { display: none; }
}
