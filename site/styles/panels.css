.playing { display: flex; flex: 1; flex-direction: column; }

.panels { display: grid; flex: 1; grid-template-columns: 1fr 1fr; gap: 0.9rem; max-height: 47rem; }

.panel { display: flex; flex-direction: column; min-width: 0; overflow: hidden; border-radius: 18px; }
.panel.dog { background: var(--butter); color: var(--navy); box-shadow: 0 0 0 1px #e8d9a4; }
.panel.her { background: var(--plum); color: var(--cream); }

.telling { flex: 1; padding: 0.8rem 1.25rem 0.6rem; }
.telling h3 { margin-bottom: 0.3rem; color: inherit; font-size: 1.1rem; }
.telling h3 small { color: inherit; font-size: 0.9rem; font-style: italic; font-weight: 400; opacity: 0.75; }

.passage { animation: appear 0.45s both; }
.dog .passage { font-size: 1.05rem; line-height: 1.5; }
.her .passage { font: 1.15rem / 1.37 var(--font-heading); animation-delay: 0.25s; }

.earlier { display: none; margin-bottom: 0.6rem; font-size: 0.88rem; line-height: 1.35; opacity: 0.72; }
.her .earlier { font: 0.95rem / 1.25 var(--font-heading); }

@media (min-width: 1100px) and (min-height: 790px) {
  .earlier { display: block; }
}
