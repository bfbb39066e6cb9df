/* What changes on a phone. A small phone on its side is narrow too, so it gets the first three blocks, in order. */

/* Narrow, or on its side. This is the next two blocks' conditions together. */
@media (max-width: 760px), (orientation: landscape) and (min-width: 560px) and (max-width: 1000px) and (max-height: 480px) {
  .masthead { padding-block: 0 0.3rem; }
  .masthead h1 { position: absolute; clip-path: inset(50%); }
  .clock { font-size: 1rem; }
  .timing p { font-size: 0.72rem; }

  .playing .panels { flex: none; gap: 0; max-height: none; overflow: hidden; border-radius: 16px; }
  .playing .panel { display: contents; }
  .playing .telling { padding: 0.35rem 0.8rem; }
  .playing .her .telling { background: var(--plum); }

  .panels { --his-size: 0.9rem; --her-size: 0.98rem; --line: 1.25rem; }
  .telling h3 { float: left; margin: 0 0.5rem 0 0; font-size: 1rem; line-height: var(--line); }
  .telling h3 small { display: none; }
  .playing .dog .passage { font-size: var(--his-size); line-height: var(--line); }
  .playing .her .passage { font-size: var(--her-size); line-height: var(--line); }
  .footing { min-height: 0; }

  .controls { margin-top: auto; }
  .command small { display: none; }
  .moves { gap: 0.35rem; }
  .move { grid-template-columns: 1fr; padding: 0 0.2rem; text-align: center; }
  .move :is(svg, kbd) { display: none; }
  .move strong { font-size: 1.05rem; }
  .move small { font-size: 0.68rem; }
}

/* Narrow. The two voices meet in the middle, so that both can be read without scrolling. */
@media (max-width: 760px) {
  .day { font-size: 0.95rem; }
  .tools button:not(.icon) { padding-inline: 0.3rem; font-size: 0.8rem; text-decoration: underline dotted; text-underline-offset: 3px; }
  .tools button:not(.icon) svg { display: none; }
  .stops { gap: 0.4rem; }

  .panels { grid-template-columns: 1fr; gap: 0.6rem; }
  .playing .panels { display: flex; flex-direction: column; }
  .playing .dog .telling { background: var(--butter); }
  .playing :is(.imagined, .reasons) { order: 1; }
  .playing .standing { order: 2; }

  .footing { padding-inline: 0.9rem; }
  /* These are set close, so that all three bars fit above the moves. */
  .reasons { padding-top: 0.15rem; }
  .reasons ol { gap: 0; margin-top: 0.15rem; }
  .reasons li { line-height: 1.25; }

  .controls { gap: 0.25rem; padding-block: 0.25rem 0.5rem; }
  .cue { min-height: 2.7rem; }
  .command q { font-size: 1.1rem; }
  .onward { height: 2.7rem; }
  .move { height: 3.4rem; }

  /* An ending's words are as small as a scene's only where it's narrow. */
  .ending .telling { padding-inline: 0.8rem; }
  .ending .dog .passage { font-size: var(--his-size); line-height: var(--line); }
  .ending .her .passage { font-size: var(--her-size); line-height: var(--line); }

  .cover { grid-template-columns: 1fr; }
  .welcome .onward { width: 100%; height: 3rem; }
  .vocabulary { grid-template-columns: 1fr 1fr; }
  .help { max-width: 94vw; padding-inline: 0.9rem; }
  .help footer button { height: 2.5rem; padding-inline: 0.7rem; font-size: 0.88rem; }
}

/* On its side. There's room for one picture, so each voice goes beside its own, and his is first. */
@media (orientation: landscape) and (min-width: 560px) and (max-width: 1000px) and (max-height: 480px) {
  .playing .panels { display: grid; grid-template-columns: 1fr 1fr; margin-bottom: 0.2rem; background: var(--butter); }
  /* A long passage can make its row taller than the picture. */
  .playing .seen { align-self: center; }
  .playing .imagined { order: 0; height: 100%; }
  .playing :is(.standing, .reasons) { order: 1; }
  .footing { padding: 0.4rem 0.8rem; }

  .controls { grid-template-columns: minmax(0, 1fr) minmax(0, 2fr); gap: 0.5rem; padding-block: 0.3rem 0.5rem; }
  .cue { min-height: 3rem; }
  .command { padding-left: 0.6rem; }
  .command q { font-size: 1rem; }
  .onward, .move { height: 3rem; }
}

/* A long day's name mustn't squeeze the clock below it. */
@media (min-width: 351px) and (max-width: 760px) {
  .timing { margin-left: -2rem; }
}

@media (max-width: 350px) {
  .day { font-size: 0.78rem; }
  .tools button:not(.icon) { font-size: 0.72rem; }
}
