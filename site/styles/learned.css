/* It's in her voice, so it has her panel's colors, and those of the bars that it adds to. */
.learned { width: min(34rem, 94vw); background: var(--plum); color: var(--cream); }
.learned h2 { color: inherit; font-size: 1.5rem; }
.learned h3 { margin: 1.1rem 0 0.4rem; font: 600 0.85rem var(--font-sans); }
.learned h3:has(+ .lessons), .lessons dt { color: var(--behavior); }
.learned h3:has(+ .meetings) { color: var(--memory); }
.learned footer { margin-top: 1.2rem; }

.lessons { display: grid; grid-template-columns: auto 1fr; align-items: start; gap: 0.5rem 0.9rem; margin: 0; }
.lessons dt { display: flex; align-items: center; gap: 0.35rem; margin: 0; font-size: 0.95rem; font-weight: 700; }
.meetings { margin: 0; padding: 0; list-style: none; }
.lessons dd, .meetings li { margin: 0; font: 1.1rem / 1.35 var(--font-heading); }
