.ending { display: grid; grid-template-columns: minmax(0, 1fr); gap: 1.1rem; padding-bottom: 3rem; }
.ending .panels { max-height: none; }
.ending .telling { display: grid; align-content: start; gap: 0.6rem; padding-block: 1rem; }
.ending [role=tablist] { justify-content: center; margin-top: 0.8rem; }

.bond { font-size: clamp(1.6rem, 4vw, 2.4rem); text-align: center; outline: none; }

.decision { justify-self: center; margin-top: -0.5rem; padding: 0.2rem 1rem; border-radius: 2rem; background: #ebe5d4; font: 1.2rem var(--font-heading); }
.decision.won { background: var(--gold); }

.ending .summary { justify-self: center; width: min(100%, 58rem); padding: 0.2rem 1rem; border-radius: 14px; background: #fffdf6; box-shadow: 0 0 0 1px var(--rule); }
.ending .summary :is(tr, th, td) { background: none; }
.ending .summary tbody tr:last-child, .ending .summary tbody tr:last-child td { border-bottom: 0; }
.ending .summary td:first-child { font: 700 1.05rem var(--font-heading); }
/* On a phone each row is a card, and the honors have its last line. */
.ending .summary td.won { flex-basis: 100%; order: 1; }
.ending .summary td:last-child { flex-grow: 4; }

.honors { display: flex; flex-wrap: wrap; justify-content: center; gap: 1rem 0.5rem; margin: 0; padding: 0; }
.honors li { display: grid; align-content: start; justify-items: center; width: 10.5rem; margin: 0; color: var(--faint); text-align: center; }
.honors small { line-height: 1.25; }
.honors .earned strong { color: var(--ink); }

.medal { display: grid; place-items: center; width: 3.2rem; height: 3.2rem; margin-bottom: 0.3rem; border: 2px dashed #b9ad92; border-radius: 50%; }
.medal svg { width: 1.5rem; height: 1.5rem; }
.earned .medal { border: 2px solid var(--ink); background: var(--gold); color: var(--ink); }

.offer { font: italic 1.1rem var(--font-heading); text-align: center; }

.findings { display: grid; grid-template-columns: repeat(auto-fill, minmax(17rem, 1fr)); gap: 0.9rem; margin: 0; padding: 0; }
.findings li { display: block; margin: 0; overflow: hidden; border-radius: 14px; background: #fffdf6; box-shadow: 0 0 0 1px var(--rule); }
.findings :is(.bubble, .loudspeaker) { display: none; }
.findings svg * { animation: none; }
.findings header { display: flex; align-items: center; justify-content: space-between; padding: 0.6rem 0.8rem 0; }
.findings h3 { font-size: 1.1rem; }
.findings dl { display: grid; grid-template-columns: auto 1fr; gap: 0.1rem 0.7rem; margin: 0; padding: 0.5rem 0.8rem 0.8rem; font-size: 0.88rem; }
.findings :is(dt, dd) { margin: 0; font-size: inherit; }
.findings dt { color: var(--faint); font-weight: 400; }
.findings .mistaken { color: #a5321d; font-style: italic; }

.verdict { padding: 0.1rem 0.55rem; border-radius: 1rem; background: #ebe5d4; font-size: 0.75rem; font-weight: 600; }
.verdict.justified { background: #bdf0e2; }
.verdict.false_alarm { background: #ffd2c8; }
.verdict.unproven { background: #e0d6fb; }

.story { display: grid; gap: 0.5rem; max-width: 46rem; margin-inline: auto; }
.story h3 { margin-top: 1.2rem; font-size: 1.3rem; text-align: center; }
.story p { max-width: 86%; padding: 0.6rem 0.9rem; border-radius: 14px; }
.story b { font: 700 0.78rem var(--font-sans); opacity: 0.75; }
.story .his { justify-self: start; background: #fcebb4; color: var(--navy); }
.story .hers { justify-self: end; background: var(--plum); color: var(--cream); font: 1.05rem / 1.35 var(--font-heading); }
