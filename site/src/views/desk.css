.desk {
  display: flex;
  flex-wrap: wrap;
  justify-content: space-between;
  gap: 0.4rem 1rem;
  padding: 0.65rem 0.8rem;
  border-top: 1px solid #6b4c2a;
  background: var(--panel);
}

.row { --gap: 0.25rem }
.choices { --gap: 0.5rem }
.ready { background: var(--right); color: var(--hollow) }
small { color: inherit; font-weight: 400 }
p { flex-basis: 100%; margin: 0; color: var(--dim) }

.pulls { display: flex; gap: 3px }

.pulls span {
  display: grid;
  place-items: center;
  width: clamp(1.5rem, 7.4vw, 2.1rem);
  aspect-ratio: 1;
  border: 1px dashed #6a4d58;
  border-radius: 50%;
  font-size: 1rem;
}

.pulls span:not(:empty) { border-style: solid; background: #140a0f }

@media (max-width: 40rem) {
  .choices, .choices button { flex: 1 1 auto }
  p { min-height: 2lh }
}
