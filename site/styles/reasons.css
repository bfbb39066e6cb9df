.footing { min-height: 7.3rem; padding: 0.6rem 1.25rem 0.7rem; font-size: 0.88rem; }
.footing h4 { margin: 0; color: inherit; font-size: 0.92rem; }
.footing .note { margin-top: 0.3rem; opacity: 0.8; }

.standing { background: #fcebb4; }
.tallies { display: flex; flex-wrap: wrap; gap: 0.3rem 0.6rem; margin-top: 0.4rem; }
.tally { display: flex; align-items: center; gap: 0.3rem; padding: 0.25rem 0.7rem; border-radius: 1rem; background: var(--butter); }
.tally svg { animation: appear 0.6s both; }

.reasons { background: #1d1433; }
.reasons header { display: flex; flex-wrap: wrap; align-items: baseline; justify-content: space-between; gap: 0 1rem; }
.reasons ol { display: grid; gap: 0.15rem; margin: 0.35rem 0 0; padding: 0; }
.reasons li { display: grid; grid-template-columns: 8.6rem 1fr 1.4rem; align-items: center; gap: 0.4rem; margin: 0; line-height: 1.35; }
.reasons li b { text-align: right; }
.reasons li:not(:first-child) { opacity: 0.75; }

.reasons .memory { --source: var(--memory); }
.reasons .senses { --source: var(--senses); }
.reasons .behavior { --source: var(--behavior); }
.reasons .record { --source: var(--record); }

.bar { display: flex; height: 0.65rem; }
.bar span { background: var(--source); box-shadow: inset -2px 0 #1d1433; transition: width 0.5s; }

.legend { display: flex; gap: 0.7rem; font-size: 0.76rem; }
.legend span { color: var(--source); }
.legend span::before { content: "■ "; }
