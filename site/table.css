/* Stet's data grid, restyled as the agate type of a results page. */
.returns { flex: 1; display: flex; flex-direction: column; gap: 0.4rem; min-width: 0; min-height: 0; }

.returns .table-toolbar { gap: 0.35rem 0.5rem; }
.returns .table-toolbar :is(button, input, select, label) { font-size: 0.8rem; }
.returns .table-toolbar > input { flex: 1 1 7rem; width: 7rem; max-width: 16rem; }
.returns .filters { display: flex; flex-wrap: wrap; gap: 0.3rem; margin-left: auto; }
.returns .picker { display: flex; align-items: center; gap: 0.4rem; white-space: nowrap; }
.returns .picker select { width: auto; }

.returns .data-grid {
  --row-height: 1.85rem;
  --pinned-width: 168px;
  flex: 1 1 0;
  max-height: 100dvh;
  margin: 0;
  padding: 0;
  border-block: 1px solid var(--foreground);
}

/* The grid scrolls a pressed cell this far in from the edge. If that were more than the headings
   and the pinned column cover, it would carry the cell out from under the pointer. Stopping a pixel
   short allows for rounding. */
.returns .data-grid { scroll-padding: var(--row-height) 0 0 var(--pinned-width); }
.data-grid :is(tr, td) { scroll-margin: -1px -1px -1px 0; }

.data-grid table { font-size: 0.82rem; font-variant-numeric: tabular-nums; }
.data-grid :is(th, td) { height: var(--row-height); padding: 0 0.4rem; }
.data-grid .numeric { padding-left: 0; }
.data-grid th { width: var(--width); color: var(--foreground); font-size: 0.72rem; }
.data-grid th .table-sort { position: relative; font-weight: 700; }
.data-grid th:last-child { width: 3.25rem; }
.data-grid th:nth-child(2) { text-align: center; }
.data-grid td input { height: 1.6rem; min-height: 0; padding: 0; }
.data-grid .row-cell { align-content: center; min-height: var(--row-height); }
.data-grid small { color: var(--muted-foreground); font-size: 0.72rem; }

/* A column widens for a long number, which would read as another if it were cut off. A name or a
   field doesn't widen its column. */
.returns .data-grid table { table-layout: auto; }
.data-grid th:nth-child(-n + 2) { min-width: var(--width); }
.data-grid td:is(:first-child, :has(input, .left-out)) { max-width: 0; }

/* Only a sorted column has an arrow, which leaves the narrow ones room for their names. */
.data-grid th .table-sort { gap: 0.1rem; }
.data-grid th .table-icon { flex: none; width: 0.7rem; height: 0.7rem; }
.data-grid th:not([aria-sort]) .table-icon { display: none; }

.data-grid .table-group { --row-background: var(--tint); }
.data-grid .table-group td { border-top: 1px solid var(--muted-foreground); }
.data-grid .table-group td:first-child { position: sticky; left: 0; z-index: 1; background: var(--tint); }
.data-grid .table-group .table-sort { position: static; justify-content: start; gap: 0.15rem; height: auto; margin: 0; padding: 0.1rem 0; font: 700 0.92rem var(--font-heading); }
.data-grid .table-group .table-icon { opacity: 0.6; }
.data-grid .table-group .table-count { display: none; }
.data-grid .subtotal { font-weight: 400; color: var(--muted-foreground); }

/* The figure first reported is struck out above its correction. */
.data-grid td:has(del) { line-height: 1; }
.data-grid del { display: block; margin-bottom: 2px; font-size: 0.66rem; }

/* A long name wraps, since its end may be all that tells it from the next. Its detail gives way. */
.data-grid .precinct-name { display: flex; align-items: baseline; }
.data-grid .precinct-name small { flex: 1 1 0; overflow: hidden; text-overflow: ellipsis; }
.data-grid .precinct-number { padding-block: 0.15rem; line-height: 1.1; }
.data-grid :is(.precinct-number, .table-group .table-sort span) { white-space: normal; overflow-wrap: anywhere; text-align: left; }

.data-grid .log-mark { flex: none; width: 0.83em; color: var(--blank); font-weight: 700; }
.data-grid .log-mark abbr { text-decoration: none; }

/* This note runs back into the empty cell before it. */
.data-grid td:has(.left-out) { overflow: visible; }
.data-grid .left-out { float: right; font-style: italic; font-weight: 400; }

/* The grid's own news, such as why an entry was refused, takes no room until there is some. */
.returns .grid-news { min-height: 0; margin: 0; }
.returns .grid-news:empty { position: absolute; }
.returns :is(.footnote, .grid-news:not(:empty)) { padding: 0 0 0.4rem; font-size: 0.74rem; }
.returns .grid-news:not(:empty) { color: var(--foreground); font-weight: 700; }
.returns .footnote { color: var(--muted-foreground); }
