.trials {
  display: grid;
  grid-auto-columns: minmax(0, 1fr);
  grid-auto-flow: column;
  grid-template-rows: auto auto;
  gap: 0.4rem;
}

button {
  display: grid;
  grid-template-columns: minmax(0, 1fr);
  gap: 0;
  padding: 0.5rem;
  border: 2px solid transparent;
  border-radius: 10px;
}

button:hover { background: var(--background) }
button[aria-pressed="true"] { border-color: var(--primary) }

svg { width: 100%; height: 4rem; margin-bottom: 0.3rem; border-bottom: 2px solid #7a5430 }
rect { stroke: var(--card); stroke-width: 1px; vector-effect: non-scaling-stroke }
.slope { fill: light-dark(#dcc8a5, #6b573f) }
.loose { fill: light-dark(#7d6446, #cdbca4) }
.rooted { fill: #f5b014 }

@media (max-width: 58rem) {
  .trials { grid-auto-flow: row; grid-template-columns: repeat(2, minmax(0, 1fr)) }
  svg { height: 3rem }
}
