figure { display: grid; gap: 0.45rem; margin: 0; font-size: 0.7rem; print-color-adjust: exact; }
figcaption { display: flex; justify-content: space-between; margin: 0; font-size: inherit; }

.legend { display: flex; align-items: center; gap: 0.3rem; color: var(--muted-foreground); }
.legend .shadow { width: 3px; height: 0.7rem; margin-left: 0.6rem; }

/* With the figure's gaps, the padding leaves a line for the numbers on each side of the plot. */
.chart { display: flex; gap: 0.4rem; height: clamp(4rem, 9.5dvh + 0.15rem, 7.15rem); padding-block: 0.4rem; }
.axis { display: grid; align-content: space-between; margin-block: -0.35rem; line-height: 1; text-align: right; }

.plot {
  position: relative;
  isolation: isolate;
  flex: 1;
  border-block: 1px solid var(--rule);
  background:
    linear-gradient(var(--foreground) 0 0) 0 50% / 100% 1px no-repeat,
    linear-gradient(var(--tint) 0 0) 0 25% / 100% 1px no-repeat,
    linear-gradient(var(--tint) 0 0) 0 75% / 100% 1px no-repeat;
}

.spike { position: absolute; top: 0; width: max(2px, 0.35%); height: 100%; min-height: 0; padding: 0; border: 0; }
.spike:hover, .chosen { background: var(--marker); box-shadow: 0 0 0 2px var(--marker); }

/* A spike is too thin to aim at, so it also takes clicks that miss its neighbors. */
.spike::before { content: ""; position: absolute; inset: 0 -7px; z-index: -1; }

.side { position: absolute; inset-inline: 0; height: 50%; }
.side > * { position: absolute; left: 0; }
.side > i { width: 100%; min-height: 2px; }
.side.over, .short > i { top: 0; }
.side.short, .over > i { bottom: 0; }

/* A number stands outside the plot, where no spike or highlight reaches. */
.side > b { left: 50%; translate: -50%; margin-block: 3px; font-size: inherit; line-height: 1; white-space: nowrap; }
.over > b, .side.over::before { bottom: 100%; }
.short > b, .side.short::before { top: 100%; }

/* Its own spike reaches out to it, which tells that one from its neighbors. */
.side:has(> b)::before { content: ""; position: absolute; inset-inline: 0; height: 3px; background: currentColor; }

.ink { background: currentColor; }
.shadow { background: color-mix(in srgb, var(--foreground) 24%, transparent); }

/* A mask would draw this break too, but is slow to print. */
.off-scale { clip-path: polygon(0 0, 100% 0, 100% 40%, 0 40%, 0 48%, 100% 48%, 100% 100%, 0 100%); }

.ring { width: 7px; height: 7px; border: 1.5px solid var(--blank); border-radius: 50%; background: var(--background); }
.spike .ring { position: absolute; top: 50%; left: 50%; translate: -50% -50%; }

.county-totals { display: flex; flex-wrap: wrap; justify-content: space-between; gap: 0 0.8rem; margin: 0; font-size: 0.76rem; }
.county-totals div { display: flex; gap: 0.3rem; }
dt { margin: 0; color: var(--muted-foreground); font: inherit; }
dd { margin: 0; font-weight: 700; }
