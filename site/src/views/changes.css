.preview {
  max-height: 40dvh;
  margin: 0;
  padding: 0;
  overflow: auto;
  list-style: none;
  border-top: 1px solid var(--foreground);
}

.preview li { display: grid; gap: 0.25rem; padding-block: 0.6rem; border-bottom: 1px solid var(--rule); }
.outcome { display: flex; justify-content: space-between; gap: 1rem; }
.usual-reasons { display: flex; flex-wrap: wrap; gap: 0.3rem; }

blockquote {
  margin: 0;
  padding: 0 0 0 0.6rem;
  border-left: 2px solid var(--blank);
  overflow-wrap: anywhere;
  color: var(--foreground);
  font: italic 0.95rem / 1.3 var(--font-heading);
}

cite { display: inline-block; color: var(--muted-foreground); font: 0.7rem var(--font-sans); }
