.cards {
  display: grid;
  grid-template-columns: repeat(3, minmax(0, 1fr));
  gap: 0.5rem;
}

article { padding: 0.3rem 0.45rem 0.6rem; border-radius: 8px; outline: none; background: #180d12 }

.heading { display: flex; align-items: center; gap: 0.25rem; height: 2.4rem; margin-bottom: 0.2rem }
h3 { display: flex; flex: 1; align-items: center; gap: 0.35rem; margin: 0; color: var(--cord); font-size: 1.05rem }
small { color: var(--cream); font: italic 0.92rem / 1 var(--font-heading) }
button { flex: none }
.rest { background: var(--cord); color: var(--hollow) }

/* It overhangs the heading's line, so that it doesn't push the pegs down. */
.start-over { align-self: center; margin: -0.4rem 0 -0.4rem auto; color: var(--dim) }

@media (max-width: 46rem) {
  header p { order: 1; flex-basis: 100% }
  .cards { grid-template-columns: minmax(0, 1fr) }
}
