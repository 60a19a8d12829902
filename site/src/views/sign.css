.hanger { width: 17rem; margin: auto; transform-origin: top center; rotate: -1.5deg; }

svg { display: block; width: 10rem; margin: auto; }
path { fill: none; stroke: var(--muted-foreground); stroke-width: 1.5; }
circle { fill: var(--muted-foreground); }

.sign {
  display: grid;
  margin: 0;
  padding: 1rem 1rem 1.15rem;
  border-radius: 14px;
  outline: 2px solid currentColor;
  outline-offset: -8px;
  box-shadow: 0 10px 18px -8px #0007;
  text-align: center;
  print-color-adjust: exact;
}

strong { font: 700 2.9rem / 1.1 var(--font-heading); letter-spacing: 0.08em; text-transform: uppercase; }
span { font-weight: 600; }

.full { background: #1f6f47; color: #fff8ec; }
.shorter { background: #f2b53c; color: #33210a; }
.shut { background: #b3261e; color: #fff8ec; }

.sample { width: fit-content; margin: -0.6rem auto 0; padding: 0.15rem 1.1rem; border: 2px solid; border-radius: 7px; background: var(--card); font: 700 1.15rem var(--font-heading); position: relative; }
.left { max-width: 19rem; margin: 1rem auto 0; color: var(--bad); font-weight: 600; text-align: center; }

@media (prefers-reduced-motion: no-preference) {
  .hanger { animation: swing 0.9s ease-out; }
}

@keyframes swing {
  0% { rotate: 6deg; }
  35% { rotate: -5deg; }
  70% { rotate: 1deg; }
}
