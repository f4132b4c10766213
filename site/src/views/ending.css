.ending {
  display: flex;
  flex-wrap: wrap;
  align-items: center;
  justify-content: space-between;
  gap: 0.6rem 1.5rem;
  padding: 0.7rem 1rem 0.9rem;
  border-top: 1px solid #6b4c2a;
  outline: none;
  background: var(--panel);
}

/* The verdict finishes fading in just as the curtain is up (curtain_time, in curtain.stet). */
.ending > * { animation: arrive 0.6s calc(var(--curtain-time) - 0.6s) backwards }
.ending > :first-child { flex: 1 1 18rem }
.row { flex-basis: 100% }
.arriving { pointer-events: none }

h2 { margin: 0; font-size: 1.9rem; font-style: italic }
.triumph h2 { color: var(--brass) }
p { margin: 0 }
p + p { color: var(--dim) }
#rivalry { color: var(--brass); font-weight: 600 }

ul { display: flex; gap: 0.5rem; min-width: 0; margin: 0; padding: 0; list-style: none }
li { width: 6.2rem; margin: 0; color: var(--dim); font-size: 0.8rem; line-height: 1.2; text-align: center }
li :global(svg) { display: block; height: 2.9rem; margin: 0 auto 0.2rem; filter: grayscale(1) opacity(0.3) }
.earned { color: var(--cream) }
.earned :global(svg) { filter: none }

@keyframes arrive {
  from { filter: opacity(0) }
}
