/* The column beside the table, and the briefs in it. */
.workspace { flex: 1; display: flex; gap: 0.9rem; min-height: 0; }

.sidebar {
  flex: none;
  display: flex;
  flex-direction: column;
  width: clamp(17.2rem, 100vw - 66rem, 24rem);
  padding-left: 0.9rem;
  border-left: 1px solid var(--rule);
}

.sidebar [role=tablist] { flex: none; margin: 0; }
.sidebar [role=tab] { font-size: 0.8rem; font-weight: 700; white-space: nowrap; }
.sidebar [role=tabpanel] { flex: 1; min-height: 0; margin: 0; padding: 0; }

#sidebar-content {
  display: grid;
  grid-auto-rows: max-content;
  gap: 0.7rem;
  height: 100%;
  padding: 0.7rem 0.2rem 1rem 0;
  overflow-y: auto;
  outline: none;
  font-size: 0.84rem;
}

.standfirst { font: italic 0.95rem / 1.3 var(--font-heading); color: var(--muted-foreground); }

.brief { display: grid; gap: 0.2rem; padding-top: 0.7rem; border-top: 1px solid var(--rule); overflow-wrap: anywhere; }
.brief:first-child { padding-top: 0; border-top: 0; }
.brief h3 { margin: 0; font: 700 1.12rem / 1.15 var(--font-heading); }
.brief h3::first-letter { text-transform: uppercase; }
.brief .row { --gap: 0.1rem; margin-top: 0.2rem; }
.brief button { padding-inline: 0.45rem; }

.brief.undone { color: var(--muted-foreground); }
.brief.undone .badge { justify-self: start; }

/* An update's news can run to thousands of lines, which would bury the rest of the journal. */
.brief .outcomes { max-height: 18rem; overflow-y: auto; }
