/* A row's cells wrap, so that the widest fits a phone. */
.excerpt { display: flex; flex-wrap: wrap; gap: 0.25rem; margin: 0.3rem 0 0.6rem; color: var(--foreground); }
.excerpt > div { min-width: 0; padding: 0.15rem 0.4rem; border: 1px solid var(--rule); background: var(--background); }
.excerpt > .at-fault { border-color: var(--foreground); outline: 1px solid var(--foreground); background: var(--marker); }
.excerpt dt { color: var(--muted-foreground); font-size: 0.72rem; }
.excerpt .at-fault dt { color: inherit; }
.excerpt dd { margin: 0; }
.excerpt bdi { white-space: pre-wrap; }
.excerpt mark { display: flex; align-items: center; gap: 0.25rem; padding: 0; }
.excerpt [role=img] { display: flex; flex: none; }

.withheld { margin: 0.15rem 0 0.6rem; color: var(--muted-foreground); font-style: italic; }
