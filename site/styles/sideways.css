/* A phone on its side has room for one picture, so each voice goes beside its own, and his is first. */
@media (orientation: landscape) and (min-width: 560px) and (max-width: 1000px) and (max-height: 480px) {
  .masthead { padding-block: 0 0.3rem; }
  .masthead h1 { position: absolute; clip-path: inset(50%); }
  .clock { font-size: 1rem; }
  .timing p { font-size: 0.72rem; }

  .playing .panels { display: grid; flex: none; grid-template-columns: 1fr 1fr; gap: 0; max-height: none; margin-bottom: 0.2rem; overflow: hidden; border-radius: 16px; background: var(--butter); }
  .playing .panel { display: contents; }
  /* A long passage can make its row taller than the picture. */
  .playing .seen { align-self: center; }
  .playing .imagined { order: 0; height: 100%; }
  .playing .her .telling { background: var(--plum); }
  .playing :is(.standing, .reasons) { order: 1; }

  .playing .telling { padding: 0.35rem 0.8rem; }
  .playing .telling h3 { float: left; margin: 0 0.5rem 0 0; font-size: 1rem; line-height: 1.25rem; }
  .playing .telling h3 small { display: none; }
  .playing .dog .passage { font-size: 0.9rem; line-height: 1.25rem; }
  .playing .her .passage { font-size: 0.98rem; line-height: 1.25rem; }
  .footing { min-height: 0; padding: 0.4rem 0.8rem; }

  .controls { grid-template-columns: minmax(0, 1fr) minmax(0, 2fr); gap: 0.5rem; margin-top: auto; padding-block: 0.3rem 0.5rem; }
  .cue { min-height: 3rem; }
  .command { padding-left: 0.6rem; }
  .command small { display: none; }
  .command q { font-size: 1rem; }
  .onward { height: 3rem; }
  .moves { gap: 0.35rem; }
  .move { grid-template-columns: 1fr; height: 3rem; padding: 0 0.2rem; text-align: center; }
  .move :is(svg, kbd) { display: none; }
  .move strong { font-size: 1.05rem; }
  .move small { font-size: 0.68rem; }
}
