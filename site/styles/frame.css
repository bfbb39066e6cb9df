:root, body { background: var(--paper); }

p { margin: 0; }
h1, h2, h3 { margin: 0; font-family: var(--font-heading); }

.page {
  display: flex;
  flex-direction: column;
  min-height: 100dvh;
  /* A short window gets narrower pictures, which leaves room for the words. */
  max-width: clamp(64rem, 175dvh, 96rem);
  margin-inline: auto;
  padding-inline: clamp(0.6rem, 2vw, 1.5rem);
  background: var(--paper);
  color: var(--ink);
}

.masthead {
  display: grid;
  grid-template-columns: 1fr auto 1fr auto;
  align-items: center;
  gap: 0.25rem 1rem;
  padding-block: 0.6rem;
}

.heading { display: flex; flex-wrap: wrap; align-items: baseline; gap: 0 0.9rem; }
.masthead h1 { font-size: 1.6rem; }
.day { color: var(--faint); font: 1.05rem var(--font-heading); white-space: nowrap; }
.day strong { color: var(--ink); }
h1 em { color: #b8402a; }

.route { display: grid; justify-items: center; gap: 0.3rem; }
.route h2 { font-size: 1.05rem; line-height: 1; }

.stops {
  display: flex;
  gap: 1.1rem;
  background: linear-gradient(var(--rule), var(--rule)) center / 100% 2px no-repeat;
}

.stops span {
  width: 0.7rem;
  height: 0.7rem;
  border: 2px solid #b9ad92;
  border-radius: 50%;
  background: var(--paper);
}

.stops .passed { border-color: var(--ink); background: var(--ink); }
.stops .here { border-color: var(--ink); background: var(--gold); scale: 1.35; }

.timing { display: flex; align-items: center; justify-self: end; gap: 0.6rem; }
.timing p { display: grid; font-size: 0.82rem; line-height: 1.25; }
.timing .margin { color: var(--faint); }
.timing.late p, .timing.late .margin { color: #a5321d; }

.tools { display: flex; grid-column: -2; }

.clock {
  padding: 0.15rem 0.55rem;
  border-radius: 6px;
  background: var(--ink);
  color: var(--gold);
  font: 700 1.25rem ui-monospace, "DejaVu Sans Mono", monospace;
}

/* The buttons at the foot of an ending or a dialog. */
.button-row { display: flex; flex-wrap: wrap; justify-content: center; gap: 0.6rem; }
.button-row button { height: 2.8rem; padding-inline: 1.4rem; font-size: 1rem; }

.notice { margin-bottom: 0.3rem; padding: 0.2rem 0.7rem; background: var(--gold); font-size: 0.85rem; line-height: 1.3; }

@media (min-width: 1600px) and (min-height: 900px) {
  :root { font-size: 115%; }
}

/* The day and the buttons go above the route and the clock. */
@media (max-width: 1100px) {
  .masthead { grid-template-columns: auto 1fr; gap: 0.1rem 0.2rem; padding-top: 0.2rem; }
  .tools { grid-area: 1 / 2; justify-self: end; }
  .route { justify-items: start; }
}

@keyframes appear { from { opacity: 0; translate: 0 4px; } }

@media (prefers-reduced-motion: reduce) {
  *, ::before, ::after { animation: none !important; transition: none !important; }
}
