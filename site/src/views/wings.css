.wings {
  display: grid;
  grid-template-columns: repeat(3, minmax(0, 1fr));
  border-left: 3px solid #6b4c2a;
  background: repeating-linear-gradient(90deg, #251613 0 30px, #1a0f0e 30px 32px);
}

.rope {
  display: flex;
  flex-direction: column;
  align-items: center;
  justify-content: end;
  gap: 3rem;
  padding: 0 0 0.7rem;
  overflow: hidden;
  border-radius: 0;
  outline-offset: -3px;
  color: var(--cord);
  font: italic 1rem var(--font-heading);
  cursor: grab;
  touch-action: manipulation;
}

.rope:disabled { cursor: default }

svg {
  width: min(88%, 3rem);
  height: auto;
  overflow: visible;
  transition: translate 0.5s cubic-bezier(0.3, 1.9, 0.5, 0.9);
}

.rope:enabled:hover svg { translate: 0 5px }
.rope:enabled:active svg, .wings .rope.tugged svg { translate: 0 42%; transition: translate 0.14s }

.cord { stroke: var(--cord); stroke-width: 8 }
.twist { stroke: #0007; stroke-width: 8; stroke-dasharray: 2.5 6 }
.tassel { fill: var(--cord) }
.strands { fill: none; stroke: #0006; stroke-width: 1.5 }
circle { fill: var(--hollow); stroke: var(--cord); stroke-width: 3 }

.rope.prompted { animation: none; box-shadow: none }
.rope.prompted svg { filter: drop-shadow(0 0 7px #fff); animation: shimmer 0.7s 5 alternate }

@keyframes shimmer {
  from { filter: drop-shadow(0 0 1px #fff) }
}

/* On a phone, the ropes hang from the front of the stage. */
@media (max-width: 40rem) {
  .wings { border-top: 2px solid #6b4c2a; border-left: 0 }
  .rope { flex-direction: row; justify-content: center; gap: 0.4rem; padding: 0.8rem 0 }
  svg { width: 2.1rem }
}
