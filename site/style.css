@import "stet/look";

@palette { color: #4c7a2e; gray: warm }

:root {
  --font-heading: "Iowan Old Style", "Palatino Linotype", Palatino, Georgia, serif;
  --background: light-dark(#faf4e6, #1c1611);
  --card: light-dark(#fffdf7, #271f18);
  --border: light-dark(#e5d8bd, #42362a);
}

main {
  display: grid;
  grid-template-columns: minmax(0, 1fr);
  gap: 1rem;
  max-width: 88rem;
  margin-inline: auto;
  padding: 1rem 1.5rem 3rem;
}

main > header {
  display: flex;
  flex-wrap: wrap;
  align-items: center;
  justify-content: space-between;
  gap: 0.75rem 1.5rem;
}

h1 { font-size: 2rem; line-height: 1.1 }
h2 { margin: 0; font-family: var(--font-heading); font-size: 1.25rem }

.sacks { --gap: 0.4rem }
.sacks button { border-radius: 2rem }
.sacks [aria-pressed] { border: 1px solid var(--border); background: var(--card) }
.sacks [aria-pressed="true"] { background: var(--foreground); color: var(--background) }

/* The picture, and the panels beside it. */

.bench {
  display: grid;
  grid-template-columns: minmax(0, 1fr) 21rem;
  align-items: start;
  gap: 1rem;
}

/* The verdict takes up the slack, so the sliders stay put when its words change. */
.bench aside { display: grid; grid-template-rows: 1fr; align-self: stretch; gap: 0.75rem }

.picture { position: relative }

canvas {
  display: block;
  width: 100%;
  height: clamp(560px, 100svh - 7.5rem, 780px);
  border-radius: 14px;
  cursor: ew-resize;
  touch-action: pan-y;
  user-select: none;
}

canvas.in-soil { cursor: ns-resize }

.panel {
  display: grid;
  grid-template-columns: minmax(0, 1fr);
  gap: 0.5rem;
  padding: 0.85rem 1rem;
  border: 1px solid var(--border);
  border-radius: 14px;
  background: var(--card);
}

.panel p { margin: 0 }
.panel > header { display: flex; align-items: center; justify-content: space-between; gap: 0.5rem }

.findings {
  grid-template-rows: auto auto 1fr;
  min-height: 25.5rem;
  border-color: light-dark(#e8c25c, #6d5620);
  background: light-dark(#fff3cf, #33280f);
}

.rulers { display: flex; width: 100% }
.rulers button { flex: 1 }

.verdict { display: grid; align-content: start; gap: 0.25rem }
.verdict h2 { font-size: 1.75rem }

.sizes { display: flex; gap: 0.4rem; margin: 0.1rem 0; padding: 0; list-style: none }
.sizes b { display: block; font-size: 1.15rem }
.sizes small { color: inherit }

.sizes li {
  flex: 1;
  margin: 0;
  padding: 0.25rem;
  border-radius: 10px;
  background: #ffc233;
  color: #3a2a1c;
  line-height: 1.15;
  text-align: center;
}

.opinion {
  display: flex;
  align-items: center;
  justify-content: space-between;
  gap: 0.5rem;
  outline: none;
}

.opinion p { font-style: italic }
.opinion button { flex: none; border: 1px solid var(--border); background: var(--card) }

.washing { align-self: end; outline: none }

.washing button {
  width: 100%;
  padding-inline: 0.25rem;
  border: 1px solid var(--border);
  background: var(--card);
  white-space: normal;
}

.washing ul { margin: 0; padding: 0; list-style: none }
.washing li { display: flex; align-items: center; gap: 0.5rem; margin: 0 }
.skin { width: 1.1rem; height: 0.85rem; border: 1px solid #4a2f16; border-radius: 55% 45% 50% 45% }

/* This keeps its height, so that what's under it doesn't jump about as the slots change. */
.humps { min-height: 2lh }

/* These stand in for the picture where it's too far from the sliders to be seen with them. */
.small-piles { display: none }

.dial { display: flex; flex-wrap: wrap; justify-content: space-between; gap: 0 }
.dial b { font-variant-numeric: tabular-nums }
.dial input { width: 100% }

/* The legend and the ledger. */

.notes { display: grid; grid-template-columns: repeat(2, minmax(0, 1fr)); gap: 1rem }
.notes .panel { align-content: start }

.legend dl { display: block; margin: 0 }
.legend dt { display: flex; align-items: center; gap: 0.5rem; color: inherit; font-weight: 600 }
.legend dt svg { color: var(--primary-text) }
.legend dd { margin: 0.15rem 0 0.9rem 1.5rem; color: var(--muted-foreground) }

.ledger [role="tabpanel"] { container-type: inline-size; margin: 0; padding: 0 }
.ledger .sheet { --background: var(--card); max-height: 21rem }
.ledger .weights { white-space: normal }
.badge.sturdy { background: #ffc233; color: #3a2a1c }
.badge.stray { background: #b7c9f2; color: #3a2a1c }

/* The dialog for her own weights. */

textarea { min-height: 8rem; max-height: 40svh }
.reading { min-height: 2lh; overflow-wrap: anywhere }

@media (max-width: 58rem) {
  main { padding-inline: 0.75rem }
  h1 { font-size: 1.7rem }
  .bench, .notes { grid-template-columns: minmax(0, 1fr) }
  canvas { height: 480px }
  .small-piles { display: block }
  .slots .small-piles svg { height: 5rem }
}

/* Where the tables would scroll sideways they shrink, and Peaks' columns go by what's in them. */
@container (max-width: 30rem) {
  .sheet table { min-width: 0 !important }
  .peaks table { table-layout: auto }
  .peaks :is(th, td) { width: auto !important; padding-inline: 0.3rem; white-space: normal }
  .peaks .badge { margin-inline: 0 }
}

/* Narrower still, a heading has its arrow under it. */
@container (max-width: 20.5rem) {
  .peaks table { font-size: 0.8rem }
  .peaks :is(th, td) { padding-inline: 0.25rem }
  .peaks th button { flex-direction: column; align-items: end; gap: 0; height: auto }
  .peaks th:last-child button { align-items: start }
}
