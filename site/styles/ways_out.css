.new-week { display: flex; flex-flow: row wrap; align-items: center; justify-content: center; gap: 0.4rem 0.6rem; max-width: none; }
.new-week label { display: flex; align-items: center; gap: 0.6rem; }
.new-week :is(input, button) { height: 2.5rem; }
.new-week input { width: 5.6rem; font-size: 1rem; }
.new-week p { flex-basis: 100%; color: #a5321d; text-align: center; }
