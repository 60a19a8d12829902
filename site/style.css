@import "stet/look";

@palette { color: #b4501e; gray: warm }

:root {
  --radius: 10px;
  --font-size: 15px;
  --font-sans: "Avenir Next", "Segoe UI", Roboto, Helvetica, Arial, sans-serif;
  --font-heading: Rockwell, "Roboto Slab", Georgia, "DejaVu Serif", serif;

  --paper: light-dark(#faf4ea, #191512);
  --good: light-dark(#1f6f47, #6fd09c);
  --moved: light-dark(#8a5600, #f4bd55);
  --moved-wash: light-dark(#fdeec8, #3d2f12);
  --bad: light-dark(#b3261e, #ff9488);
  --bad-wash: light-dark(#fdeae6, #3a1c19);

  --tile: light-dark(#f9f6f1, #221e1b);
  --steel-edge: light-dark(#bcc2c8, #4a4f55);
  --steel-top: light-dark(#fbfcfd, #31353a);
  --steel-bottom: light-dark(#e8ebee, #26292d);
  --track: light-dark(#d3d8dd, #15171a);
}

@media screen {
  body { background: var(--paper); }
}

h2 { font-size: 1.45rem; }

.eyebrow {
  font: 700 0.75rem var(--font-sans);
  letter-spacing: 0.09em;
  text-transform: uppercase;
  color: var(--muted-foreground);
}

.bare { margin: 0; padding: 0; list-style: none; }
.bare > li { margin: 0; }

.notice {
  display: flex;
  flex-wrap: wrap;
  align-items: center;
  justify-content: space-between;
  gap: 0.5rem 1rem;
  padding: 0.6rem 1rem;
  border: 1px solid var(--moved);
  border-radius: var(--radius);
  background: var(--moved-wash);
}

.notice p { margin: 0; }

/* Toasts and the focus stay clear of the Next button, which is pinned to the bottom of the window. */
.toasts { --toasts-inset: auto 1rem 4.5rem auto; }
html { scroll-padding-bottom: 4.5rem; }

/* The focus also stays clear of the warning that's pinned to the top while the report isn't saved. */
html:has(.unsaved) { scroll-padding-top: 6rem; }

@media print {
  :root { --font-size: 12px; }
  h2 { break-after: avoid; }
  nav, button, dialog, .opening-time, .countdown { display: none !important; }
}
