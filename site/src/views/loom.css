.loom { display: grid; grid-template-columns: repeat(7, minmax(0, 1fr)); user-select: none }

svg { grid-area: 2 / 1 / 3 / -1; width: 100%; height: 4.6rem; overflow: visible }
path { fill: none; stroke: var(--cord); stroke-width: 3; vector-effect: non-scaling-stroke }
.mistaken { stroke: var(--wrong) }
.loose, .mistaken { stroke-dasharray: 4 4 }

button { display: block; padding: 0; border-radius: 2rem; cursor: pointer; touch-action: manipulation }

span {
  display: grid;
  place-items: center;
  width: min(92%, 2.1rem);
  margin-inline: auto;
  aspect-ratio: 1;
  border: 2px solid #7a5d69;
  border-radius: 50%;
  font-weight: 700;
  transition: background-color 0.15s;
}

button:disabled { opacity: 1; cursor: default }
button:enabled:hover span { border-color: var(--cream) }
.tied span { border-color: var(--cord); color: var(--cord) }
.torn span { background: #7c1428 }
[aria-pressed="true"] span { background: var(--cord); color: var(--hollow) }

@media (max-width: 40rem), (width > 62rem) and (max-height: 56rem) {
  svg { height: 3.2rem }
}
