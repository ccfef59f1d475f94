/* Tablets, phones and short windows. */
.sidebar .drawer-handle, .verdict .caveat { display: none; }

@media screen and (max-width: 74rem) {
  .page .workspace { position: relative; padding-bottom: 2.75rem; }

  .page .sidebar {
    position: absolute;
    inset: auto 0 0;
    z-index: 10;
    width: auto;
    padding: 0;
    border: 0;
    border-top: 3px double var(--foreground);
    background: var(--background);
  }

  .page .sidebar.raised { top: 0; }
  .sidebar:not(.raised) [role=tabpanel] { display: none; }
  .sidebar [role=tablist] { height: 2.55rem; }
  .sidebar [role=tab] { position: relative; }
  .sidebar .tab-label::before { content: ""; position: absolute; inset: 0; }
  .sidebar .drawer-handle { display: flex; position: absolute; top: 0.3rem; right: 0; }
}

@media (max-width: 48rem) {
  .page .front { grid-template-columns: minmax(0, 1fr); }
  .page :is(.dateline, .front .verdict .kicker, .instructions) { display: none; }
  .page .verdict .deck { font-size: 0.95rem; }

  /* The pinned column gives up its detail, to leave room for the bars. */
  .page .returns .data-grid { --pinned-width: 5.4rem; }
  .page .data-grid table { width: 52.5rem; min-width: 0; }
  .page .data-grid th:first-child { width: var(--pinned-width); min-width: var(--pinned-width); }
  .page .data-grid th:nth-child(2) { width: 12.2rem; min-width: 12.2rem; }
  .page .data-grid td:first-child small { display: none; }
  .page .data-grid .table-group .table-sort { font-size: 0.75rem; line-height: 1; }
  .page .data-grid .table-group .table-icon { display: none; }
}

/* The search and the two pickers share a line, and the filters have the next. */
@media (max-width: 32rem) {
  .page .returns .table-toolbar { align-items: end; gap: 0.3rem; }
  .page .returns .table-toolbar > input { flex-basis: 5rem; width: 5rem; min-width: 0; }
  .page .returns .picker { display: grid; gap: 0.1rem; }
  .page .returns .filters { flex: 1 1 100%; }
  .page .returns .filters > * { flex-grow: 1; }
}

@media (max-height: 34rem), (max-width: 48rem) and (max-height: 46rem) {
  .page .front { grid-template-columns: minmax(0, 1fr); padding-block: 0.3rem; }
  .page .front figure { display: none; }
}

@media (max-height: 28rem) {
  .page .front .verdict :is(.kicker, .deck), .page .instructions { display: none; }

  /* Without its deck, the headline would pass for an exact count. */
  .page .front .verdict { display: flex; flex-wrap: wrap; align-items: baseline; gap: 0 0.7rem; }
  .page .verdict .caveat { display: block; }
}
