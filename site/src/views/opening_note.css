.opening-note { display: grid; gap: 0.3rem; padding: 0.75rem 1rem; border: 1px dashed var(--muted-foreground); border-radius: var(--radius); background: var(--card); }

p, ul, li { max-width: none; margin: 0; }
small { text-wrap: balance; }
ul { padding-left: 1.2rem; }
.when { font: 700 1.15rem / 1.3 var(--font-heading); text-wrap: balance; }
