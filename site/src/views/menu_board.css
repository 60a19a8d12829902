.board {
  --chalk: #f7f0e1;
  --chalk-faint: #b5bdb2;
  --chalk-yellow: #f6c662;
  --chalk-red: #ffa599;
  padding: clamp(1rem, 3vw, 1.75rem);
  border: 8px solid #8a5a33;
  border-radius: 14px;
  background: radial-gradient(at 30% 10%, #2d3a34, #1c2421);
  color: var(--chalk);
}

h2 { margin-bottom: 1.25rem; font: 700 1.6rem var(--font-heading); text-align: center; }
h3 { margin-bottom: 0.4rem; padding-bottom: 0.3rem; border-bottom: 1px dashed var(--chalk-faint); font: 700 1rem var(--font-heading); letter-spacing: 0.1em; text-transform: uppercase; }

.courses { columns: 17rem; column-gap: 2.75rem; }
.courses section { padding-bottom: 1.1rem; break-inside: avoid; }

li { display: grid; grid-template-columns: 1fr auto; padding: 0.28rem 0; line-height: 1.3; }
.name, .price { font-weight: 600; }
small { color: var(--chalk-faint); }

.changed small { color: var(--chalk-yellow); }
.off .name { color: var(--chalk-faint); text-decoration: line-through var(--chalk-red); }
.off small, .off .price { color: var(--chalk-red); }

@media print {
  .board { --chalk: #000; --chalk-faint: #444; --chalk-yellow: #000; --chalk-red: #000; border: 1px solid; background: none; break-inside: avoid; }
}
