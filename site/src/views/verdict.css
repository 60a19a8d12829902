.verdict { display: flex; flex-wrap: wrap; align-items: center; justify-content: center; gap: 1.5rem 3rem; }
.stack { flex: 1 1 22rem; }

h2 { font: 700 clamp(1.4rem, 4vw, 2rem) / 1.2 var(--font-heading); }
#grounds { font-size: 1.1rem; }

.figures { display: flex; flex-wrap: wrap; gap: 0.25rem 2rem; max-width: none; color: var(--muted-foreground); }
.figures b { font-size: 1.4rem; color: var(--foreground); }

.meter { position: relative; height: 0.7rem; margin-bottom: 1.4rem; border-radius: 1rem; background: var(--border); print-color-adjust: exact; }
.earned { height: 100%; border-radius: inherit; background: var(--good); }
.shut .earned { background: var(--bad); }
.meter small { position: absolute; top: -0.2rem; padding: 1.1rem 0 0 0.4rem; border-left: 2px solid var(--foreground); color: var(--muted-foreground); line-height: 1.1; }
