.review {
  display: flex;
  flex-wrap: wrap;
  align-items: center;
  justify-content: space-between;
  gap: 0.6rem 1.5rem;
  padding: 0.7rem 1rem 0.9rem;
  border-top: 1px solid #6b4c2a;
  outline: none;
  background: var(--panel);
}

/* The verdict waits for the curtain. */
.review > * { animation: arrive 0.6s 0.9s backwards }
.review > :first-child { flex: 1 1 18rem }
.row { flex-basis: 100% }

h2 { margin: 0; font-size: 1.9rem; font-style: italic }
.triumph h2 { color: var(--brass) }
p { margin: 0 }
p + p { color: var(--dim) }

@keyframes arrive {
  from { filter: opacity(0) }
}
