header { display: flex; flex-wrap: wrap; align-items: center; gap: 0.4rem 1rem }
h1 { margin: 0 auto 0 0; color: var(--brass); font-size: clamp(1.2rem, 5vw, 1.8rem) }
i { color: var(--cream); font-size: 0.8em; font-weight: 400 }

p { display: flex; align-items: center; gap: 0.45rem; margin: 0; font-weight: 600 }

.row { --gap: 0.2rem 1rem; margin-left: auto }
.tools { display: flex; align-items: center }
.tools .small { margin-right: 0.3rem }
.acts { border: 0 }
b { color: var(--brass); font-family: var(--font-heading) }
.tonight { line-height: 1.2 }
#to-beat { color: var(--brass) }
#night { color: var(--dim); font-weight: 400 }
#roses :global(svg) { height: 1.5rem; rotate: 20deg }
#laurels :global(svg) { height: 1.4rem }

#purse::before {
  content: "";
  width: 1.2rem;
  aspect-ratio: 1;
  border-radius: 50%;
  background: radial-gradient(#f8dc8e 42%, #a97a26 46% 52%, var(--brass) 56%);
}

@media (max-width: 78rem) {
  header { column-gap: 0.5rem }
  h1 { flex: 1 0 calc(100% - 11rem) }
  .acts, .row { order: 1 }
}

@media (max-width: 40rem) {
  .acts, .row { flex: 1 0 100%; justify-content: space-between }
  .row { --gap: 0.2rem 0.4rem; font-size: 0.93em }
  p { gap: 0.25rem }
  b { display: none }
}
