.stamp { display: none; }

/* A browser repeats a table's header on each sheet, and leaves room for it. */
@media print {
  .sheets { display: table; width: 100%; table-layout: fixed; }
  .stamp { display: table-header-group; break-inside: avoid; }
  .stamp p { max-width: none; margin: 0 0 0.75rem; padding-bottom: 0.3rem; border-bottom: 1px solid; }
  .stamp strong { font-size: 1.3rem; }
}
