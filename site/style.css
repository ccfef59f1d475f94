@import "stet/look";
@import "./table.css";
@import "./sidebar.css";
@import "./narrow.css";
@import "./print.css";

@palette { color: #1f5f8b; gray: warm; buttons: ink }

/* Ink on newsprint. Color is kept for overs, shorts, blanks and corrections. */
:root {
  --background: light-dark(#fbf9f4, #191816);
  --over: light-dark(#1f5f8b, #7db8e3);
  --short: light-dark(#b5371f, #f29079);
  --blank: light-dark(#835a00, #e3bb5e);
  --settled: light-dark(#2c6b40, #86c99a);
  --marker: light-dark(#fbeaa6, #4a3f14);
  --tint: light-dark(#f1ede2, #252320);
  --rule: light-dark(#d9d3c4, #3d3a34);
  --radius: 3px;
  --spacing: 3.5px;
  --font-heading: "Iowan Old Style", Charter, Georgia, "Liberation Serif", serif;
  --font-sans: "Helvetica Neue", Helvetica, Arial, "Liberation Sans", sans-serif;
}

p { margin: 0; }

.kicker {
  font: 700 0.69rem / 1.3 var(--font-sans);
  letter-spacing: 0.08em;
  text-transform: uppercase;
  color: var(--muted-foreground);
}

/* The page fits the window. If it could scroll, the grid would pull itself into view at the first
   half of a double click, and the second half would edit another precinct. */
.page {
  height: 100dvh;
  display: grid;
  grid-template: auto minmax(0, 1fr) / minmax(0, 1fr);
  max-width: 110rem;
  margin-inline: auto;
  padding-inline: clamp(0.75rem, 1.5vw, 2rem);
}

.masthead {
  display: flex;
  align-items: center;
  gap: 1rem;
  padding-block: 0.4rem;
  border-bottom: 3px double var(--foreground);
}

.masthead .tools { display: flex; gap: 0.2rem; margin-left: auto; }
.dateline { overflow: hidden; text-overflow: ellipsis; white-space: nowrap; }
.nameplate { font: italic 700 1.45rem / 1 var(--font-heading); white-space: nowrap; }

main { display: flex; flex-direction: column; }

.unread-save { display: flex; flex-wrap: wrap; align-items: center; gap: 0.3rem 0.5rem; margin-top: 0.4rem; padding-block: 0.35rem; }
.unread-save p { margin-right: auto; }

.front { display: grid; grid-template-columns: minmax(0, 3fr) minmax(0, 4fr); gap: 0.5rem 2rem; padding-block: 0.7rem; }

/* Marks that mean the same thing all over the page. */
.gap, .unexplained { font-weight: 700; }
.over { color: var(--over); }
.short { color: var(--short); }
.quiet { font-weight: 400; color: var(--muted-foreground); }
.blank { padding: 0 0.3em; border: 1px dashed; color: var(--blank); font-style: italic; }

mark, .corrected { background: var(--marker); color: var(--foreground); font-weight: 700; box-shadow: 0 0 0 1px var(--marker); }
del { color: var(--muted-foreground); }

dialog { width: min(37rem, 100vw - 1.5rem); background: var(--background); overflow-wrap: anywhere; }
dialog h2 { outline: none; font: 700 1.5rem / 1.15 var(--font-heading); }

.problems, .erasure { display: grid; justify-items: start; gap: 0.4rem; }
.problems ul { margin: 0; padding-left: 1.1rem; }

dialog.update { width: min(54rem, 100vw - 1.5rem); }
.update .news { max-height: 40dvh; border-block: 1px solid var(--rule); font-size: 0.84rem; }
.news :is(th, td) { padding-inline: 0.4rem; }
.news tr:has(.choices):not(:has(:checked)) { --row-background: var(--marker); }
.news .card-label { float: left; width: 7.5em; }
.choices { display: flex; flex-wrap: wrap; gap: 0.3rem 0.8rem; white-space: nowrap; }

.field-pairs { display: grid; grid-template-columns: repeat(2, minmax(0, 1fr)); gap: 0.7rem; align-items: start; }

.toasts { --toasts-inset: auto auto 3rem 1rem; }

/* announce.stet has no use for the button that its kind of toast comes with. */
.toasts :is(button:has(~ button), kbd) { display: none; }
