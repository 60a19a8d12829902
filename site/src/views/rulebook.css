.rulebook { display: grid; grid-template-columns: minmax(0, 1fr); gap: 1.5rem; }

h3, dt { margin-bottom: 0.4rem; font: 700 1.05rem var(--font-heading); color: var(--foreground); }
dl { display: grid; grid-template-columns: repeat(auto-fill, minmax(min(20rem, 100%), 1fr)); gap: 0.75rem; }
dl div { padding: 1rem; border: 1px solid var(--border); border-radius: var(--radius); background: var(--card); }
