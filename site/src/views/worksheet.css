h2 { margin: 0.1rem 0; font: 700 1.3rem / 1.15 var(--font-heading); }

dl { display: block; margin: 0; font-variant-numeric: tabular-nums; }
dl div { display: flex; justify-content: space-between; padding-block: 0.1rem; }
dt, dd { margin: 0; color: inherit; font: inherit; }

.sum { border-top: 1px solid var(--rule); }
.answer { border-top: 1px solid; border-bottom: 3px double; font-weight: 700; }
.worksheet { overflow-wrap: anywhere; }
