.controls {
  position: sticky;
  bottom: 0;
  display: grid;
  grid-template-columns: minmax(0, 1fr) minmax(0, 2fr);
  align-items: center;
  gap: 0.5rem 1rem;
  padding-block: 0.8rem;
  background: var(--paper);
}

.cue { display: grid; align-items: center; min-height: 3.4rem; outline: none; }

.command { display: grid; padding-left: 0.9rem; border-left: 4px solid var(--behavior); animation: appear 0.4s both; }
.command small { color: var(--faint); font-size: 0.78rem; }
.command q { font: 1.3rem / 1.2 var(--font-heading); }

.onward { height: 3.2rem; font-size: 1.1rem; }

.moves { display: grid; grid-template-columns: repeat(4, 1fr); gap: 0.6rem; }

.move {
  display: grid;
  grid-template-columns: auto 1fr;
  align-content: center;
  gap: 0 0.6rem;
  height: 4rem;
  padding: 0 0.8rem;
  border: 2px solid var(--navy);
  border-radius: 14px;
  background: #fffdf6;
  box-shadow: 0 3px 0 var(--navy);
  color: var(--navy);
  text-align: left;
  white-space: normal;
}

.move svg { grid-row: span 2; width: 1.5rem; height: 1.5rem; }
.move strong { font-size: 1.15rem; line-height: 1.2; }
.move small { color: inherit; font-size: 0.78rem; font-weight: 400; line-height: 1.15; }
.move kbd { float: right; margin-left: 0.4rem; color: var(--faint); font-size: 0.65rem; text-transform: uppercase; }
.move:enabled:active { translate: 0 3px; box-shadow: none; }
.move:disabled { opacity: 0.3; box-shadow: none; }

@media (hover: hover) {
  .move:enabled:hover { background: var(--gold); }
}

@media (max-width: 1000px) {
  .controls { grid-template-columns: 1fr; padding-block: 0.4rem 0.7rem; }
}
