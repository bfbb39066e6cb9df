.welcome { display: grid; flex: 1; place-content: center; justify-items: center; grid-template-columns: minmax(0, 68rem); gap: 1.1rem; padding-block: 1.2rem; }
.welcome h1 { font-size: clamp(2.3rem, 6vw, 4rem); line-height: 1; }
.welcome .onward { padding-inline: 2rem; }

.premise { max-width: 44rem; font: clamp(1.05rem, 2vw, 1.3rem) / 1.35 var(--font-heading); text-align: center; }

.cover { display: grid; grid-template-columns: 1fr 1fr; gap: 0.6rem; width: 100%; }
.cover figure { margin: 0; }
.cover svg { border-radius: 16px; }
.cover figcaption { margin-top: 0.3rem; color: var(--faint); font: italic 1rem var(--font-heading); text-align: center; }
