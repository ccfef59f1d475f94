/* Paper. The printout is only drawn while the page is being printed, in place of the grid. */
.printout { display: none; }

/* The top of the sidebar follows a short table. After a long one it's hidden, and on the screen
   too, so that printing doesn't draw all of a long list of hints. */
.workspace:has(.printout tr:nth-child(20)) .sidebar { display: none; }

@media print {
  /* Plain blocks are much quicker to split into sheets. */
  .page, .page :is(main, .front, .workspace, .returns) { display: block; height: auto; }
  .page .verdict { margin-bottom: 0.5rem; }
  .page .plot .spike::before { content: none; }
  .page .sidebar { width: auto; height: 26rem; margin-top: 1rem; break-inside: avoid; }

  .printout { display: table; margin-block: 0.4rem; font-size: 0.69rem; font-variant-numeric: tabular-nums; }
  .printout :where(th, td) { height: auto; padding: 0.2rem 0 0.2rem 0.4rem; text-align: right; white-space: nowrap; }
  .printout th { color: var(--foreground); font-size: 0.61rem; font-weight: 700; }
  .printout th[colspan="2"] { padding-left: 0; text-align: center; }
  .printout :is(th, td):first-child { min-width: 5rem; padding-left: 0; font-weight: 700; text-align: left; white-space: normal; overflow-wrap: anywhere; }
  .printout :is(th, td):last-child { padding-right: 0.4rem; }
  .printout .heading td { border-top: 1px solid var(--muted-foreground); }
  .printout .heading td:first-child { font: 700 0.8rem var(--font-heading); }
  .printout :is(small, .subtotal) { color: var(--muted-foreground); font-size: inherit; font-weight: 400; }
  .printout del { display: block; }

  /* The bars, with a cell for each side of their center line. */
  .printout td:is(.short, .over) { width: 5.6rem; padding-inline: 0; font-weight: 700; }
  .printout td.over { border-left: 1px solid var(--foreground); text-align: left; }
  .printout .bar { display: inline-block; min-width: 2px; height: 0.55rem; margin-inline: 0.2rem 0; background: currentColor; print-color-adjust: exact; }
  .printout .over .bar { margin-inline: 0 0.2rem; }
  .printout i { margin-inline: 0.2rem; padding-inline: 0.15rem; color: var(--foreground); font: italic 1em / 1.1 var(--font-heading); }
}

/* On a narrow sheet, as in a narrow window, a precinct gives up its detail. */
@media print and (max-width: 48rem) {
  .printout td:first-child small { display: none; }
}
