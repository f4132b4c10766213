/* It's printed on paper, in black and red under a yellow masthead. */
.playbill {
  --ink: #2a1710;
  --red: #8d1029;
  display: flex;
  flex-direction: column;
  gap: 0;
  width: min(55rem, 100vw - 1rem);
  max-width: none;
  height: min(44.5rem, 100dvh - 1rem);
  max-height: none;
  padding: clamp(0.5rem, 2vw, 0.9rem);
  border-radius: 3px;
  background: #f7eed8;
  color: var(--ink);
}

.playbill > * { margin: 0 }

header {
  display: grid;
  grid-template-columns: 2.5rem 1fr 2.5rem;
  align-items: center;
  padding: 0.3rem;
  border: 2px solid var(--ink);
  background: #f5cf3d;
}

h2 {
  grid-column: 2;
  margin: 0;
  font-size: clamp(1.5rem, 7vw, 2.4rem);
  font-weight: 900;
  letter-spacing: 0.14em;
  line-height: 1.1;
  text-align: center;
  text-transform: uppercase;
}

header button { color: var(--ink) }

hgroup { padding-block: 0.45rem; font-family: var(--font-heading); text-align: center }
h3 { margin: 0; color: var(--red); font-size: 1.3rem; font-variant: small-caps; letter-spacing: 0.05em }
h3::before { content: "❦ " / "" }
h3::after { content: " ❦" / "" }
#totals { margin: 0; color: var(--ink); font-size: 1rem; font-style: italic }

.nights { flex: 1; min-height: 6rem; padding-block: 0.35rem; overflow-y: auto; border-block: 4px double var(--ink) }
ul { margin: 0; padding: 0; columns: 16.5rem; column-gap: 1rem; column-rule: 1px solid #d5c39d; list-style: none }
li { margin: 0; break-inside: avoid }

li button {
  display: flex;
  align-items: center;
  width: 100%;
  height: 1.75rem;
  padding: 0 0.4rem 0 0.6rem;
  border-radius: 2px;
  outline-color: var(--ink);
  outline-offset: -2px;
  font: 1.05rem var(--font-heading);
  white-space: nowrap;
}

li button:hover { background: #ecdfbd }
li button[aria-current="true"] { background: #fbe592; box-shadow: inset 4px 0 var(--red); font-weight: 700 }

.leader { flex: 1; height: 0.7em; margin-inline: 0.3rem; border-bottom: 2px dotted #b9a57f }
.rose, .laurel { flex: none; height: 1.3rem }
.missed { filter: grayscale(1) opacity(0.35) }
.record { margin-inline: 0.3rem 0; font-size: 0.9rem; font-style: italic }
.laurel { margin-left: 0.2rem }

footer { display: flex; flex-wrap: wrap; align-items: start; justify-content: space-evenly; gap: 0.4rem 1rem; padding-top: 0.6rem }

footer :global([aria-current="page"]) { background: var(--ink); color: #f7eed8 }

form { display: grid; grid-template-columns: auto auto; align-items: center; gap: 0 0.4rem }
label { display: flex; align-items: center; gap: 0.5rem; font: 1.05rem var(--font-heading); white-space: nowrap }
input { width: 4.5rem; background: #fffaf0 }
form button { margin: 0; background: var(--red); color: #f7eed8 }
#refusal { grid-column: 1 / -1; margin: 0; color: var(--red) }

@media (pointer: coarse) {
  li button { height: 2.5rem }
}
