.floor {
  container-type: inline-size;
  padding: 0.8rem 0.9rem 0.3rem;
  border: 1px solid var(--border);
  border-radius: 14px;
  background: repeating-conic-gradient(var(--card) 0 25%, var(--tile) 0 50%) 0 0 / 2rem 2rem;
  font-size: 0.85rem;
  line-height: 1.3;
  print-color-adjust: exact;
}

header { display: flex; flex-wrap: wrap; justify-content: space-between; gap: 0 1rem; padding-bottom: 0.6rem; break-after: avoid; }
h3 { margin: 0; font-size: 0.95rem; }
small { font-size: 0.78rem; color: var(--muted-foreground); }

/* On paper the kitchen may run on between stations. Kept whole, it would leave a sheet half empty. */
.station { display: grid; grid-template-columns: 4.8rem 1fr; gap: 0.5rem; padding: 0.55rem 0; border-top: 1px solid var(--border); break-inside: avoid; }
.post { display: flex; flex-direction: column; align-items: start; gap: 0.25rem; }

.person { display: flex; align-items: center; gap: 0.25rem; padding: 0.1rem 0.5rem; border-radius: 1rem; background: var(--muted); font-weight: 600; }
.nobody { background: var(--bad-wash); color: var(--bad); }
.moved { background: var(--moved-wash); color: var(--moved); }

.machines { display: grid; grid-template-columns: repeat(3, minmax(0, 1fr)); gap: 0.4rem; }
.till { grid-column: 1 / -1; align-self: center; }

.machine {
  display: flex;
  flex-direction: column;
  gap: 0.2rem;
  padding: 0.4rem 0.5rem;
  border: 1px solid var(--steel-edge);
  border-radius: 7px;
  background: linear-gradient(var(--steel-top), var(--steel-bottom));
}

.stored { border-style: dashed; background: var(--card); color: var(--muted-foreground); }
.down { border-color: var(--bad); background: repeating-linear-gradient(135deg, var(--bad-wash) 0 7px, var(--card) 7px 14px); }
.down b, .down small { color: var(--bad); }

.gauge { display: flex; height: 0.65rem; overflow: hidden; border-radius: 3px; background: var(--track); }
.gauge span { background: var(--good); box-shadow: inset -1px 0 var(--card); }
.gauge .guest { background: #e9a21f; }
.arrival { align-self: start; padding: 0 0.25rem; border-radius: 4px; font-size: 0.76rem; font-weight: 600; }

@container (max-width: 26rem) {
  .station { grid-template-columns: 1fr; }
  .machine { padding-inline: 0.3rem; }
  .arrival { padding: 0; font-size: 0.72rem; }
  .post { flex-flow: row wrap; align-items: center; gap: 0.5rem; }
}
