/* There's room for the longest advice, so that the notes below don't jump as it changes. */
aside {
  display: flex;
  align-items: center;
  gap: 0.75rem;
  min-height: 3.9rem;
  padding: 0.35rem 0.75rem;
  border: 1px solid var(--edge);
  border-radius: 12px;
  color: var(--dim);
}

aside.speaking { border-color: var(--brass); background: #f1e3c3; color: #35200f }
p { flex: 1; margin: 0; font: 1.08rem / 1.25 var(--font-heading) }
button { flex: none }

svg { flex: none; width: 3rem }
.hood { fill: #b9852f }
.inside { fill: var(--hollow) }
.eyes { stroke: var(--cream); stroke-width: 4; stroke-linecap: round }

/* On a small screen the ropes and the notes are far apart, so the prompter follows the player. */
@media (max-width: 62rem) {
  aside.speaking { position: sticky; inset-block: 0.4rem; z-index: 1; box-shadow: 0 0 18px #000 }
}

@media (max-width: 40rem) {
  aside.speaking { min-height: 6.8rem }
  p { font-size: 0.95rem }
  svg { width: 2rem }
}

/* In a window this small, it would leave no room for anything else. */
@media (max-width: 40rem) and (max-height: 22rem) {
  aside.speaking { position: static }
}
