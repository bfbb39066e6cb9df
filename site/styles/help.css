.vocabulary { display: grid; grid-template-columns: repeat(4, 1fr); gap: 0.6rem; width: 100%; margin: 0; }
.vocabulary div { display: block; padding: 0.6rem 0.9rem; border-radius: 12px; background: var(--butter); box-shadow: 0 0 0 1px #e8d9a4; color: var(--navy); }
.vocabulary dt { display: flex; align-items: center; gap: 0.4rem; margin: 0; color: inherit; font-size: 1.05rem; font-weight: 700; }
.vocabulary dd { margin: 0; font-size: 0.88rem; line-height: 1.3; }

.help { width: min(36rem, 94vw); }
.help h2 { font-size: 1.5rem; }
.help h3 { font-size: 1.2rem; }
.help ul { margin-block: 0.3rem 0; }
/* The help scrolls, and its ways out stay in sight. */
.help { padding-bottom: 0; }
.help footer { position: sticky; bottom: 0; padding-block: 0.7rem; border-top: 1px solid var(--rule); background: inherit; box-shadow: 0 -14px 12px -12px #2a214055; }
.help .new-week { flex-basis: 100%; }
.help > * + * { margin-top: 0.8rem; }
.help .vocabulary { grid-template-columns: 1fr 1fr; margin-top: 0.8rem; }
