.verdict { display: grid; gap: 0.2rem; align-content: center; }
.kicker { color: var(--short); }
.reconciled .kicker, .reconciled h1 { color: var(--settled); }

h1 {
  font: 700 clamp(1.8rem, 2.9vw, 2.7rem) / 1.05 var(--font-heading);
  letter-spacing: -0.02em;
}

.deck { font: 1.06rem / 1.35 var(--font-heading); color: var(--foreground); }

.forecast h3 { margin: 0; font: 700 1.3rem / 1.15 var(--font-heading); }
