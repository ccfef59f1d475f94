/* The padding is for the number at the tip of a full-length bar. */
.bars {
  display: grid;
  grid-template-columns: repeat(2, minmax(0, 1fr));
  height: 1.85rem;
  padding-inline: 1.45rem;
  print-color-adjust: exact;
}

.half {
  display: flex;
  align-items: center;
  gap: 0.2rem;
  white-space: nowrap;
  background: linear-gradient(var(--inward), var(--rule) 1px, transparent 1px) 0 0 / 20% 100%;
}

.short { --inward: to right; flex-direction: row-reverse; }
.over { --inward: to left; box-shadow: -1px 0 var(--foreground); }

.bar { flex: none; min-width: 2px; height: 0.7rem; background: currentColor; }

/* A bar that runs off the scale is drawn broken. */
.off-scale {
  mask: linear-gradient(115deg, #000 46%, #0000 0 50%, #000 0 53%, #0000 0 57%, #000 0);
}

b { font-size: 0.72rem; }

/* The tip has room for three digits, so a longer number goes over the break in its bar. */
.half:has(.long) { position: relative; justify-content: center; }
.long { position: absolute; padding-inline: 0.15rem; background: var(--row-background, var(--background)); }

i {
  margin-inline: 0.2rem;
  padding-inline: 0.15rem;
  background: var(--row-background, var(--background));
  color: var(--foreground);
  font: italic 0.82rem / 1.1 var(--font-heading);
}
