.peeks { display: flex; flex: 1; flex-direction: column }
.none { margin: auto; padding: 1rem; color: var(--dim); font-style: italic; text-align: center }

ol { flex: 1 1 0; min-height: 7rem; margin: 0; padding: 0; overflow-y: auto; list-style: none }
li { margin: 0 0 3px }

button {
  display: flex;
  align-items: center;
  gap: 0.4rem;
  width: 100%;
  padding: 2px 0.4rem;
  border-radius: 6px;
  outline-offset: -2px;
  background: #180d12;
  opacity: 1;
}

button:not([aria-disabled="true"]):hover { background: var(--edge) }
small { width: 1.1rem; color: var(--dim) }
.ropes { display: flex; flex: 1; flex-wrap: wrap; gap: 1px }
.seen { width: 1.7rem; height: 1.9rem }
.journey { color: var(--paint); font-weight: 600; white-space: nowrap }

.standing {
  display: flex;
  align-items: center;
  gap: 0.2rem;
  width: 3.5rem;
  margin-left: 0.3rem;
  color: var(--dim);
  font-size: 0.8rem;
}

.agrees { color: var(--right) }
.conflicts { color: var(--wrong) }
.reveals { color: var(--brass) }

#latest {
  display: none;
  position: sticky;
  bottom: 0.4rem;
  align-items: center;
  gap: 0.4rem;
  margin-top: 0.5rem;
  padding: 0.25rem 0.5rem;
  border: 1px solid var(--brass);
  border-radius: 8px;
  background: #180d12;
  box-shadow: 0 0 14px #000;
}

#latest small { width: auto; color: var(--brass) }
#latest .ropes { font-size: 0.8rem }
#latest .title { margin-right: -0.15rem }

@media (max-width: 62rem) {
  ol { flex: none; overflow-y: visible }
  #latest { display: flex }
}
