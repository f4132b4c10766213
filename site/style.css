@import "stet/look";

@palette { color: #e2b455; gray: warm }

:root {
  --font-heading: "Iowan Old Style", "Palatino Linotype", Palatino, Georgia, serif;
  --brass: #e2b455;
  --cream: #f4e9d2;
  --dim: #c2ab9b;
  --hollow: #24101a;
  --panel: #24151c;
  --edge: #46303a;
  --right: #8fdc9b;
  --wrong: #ff8d7d;
}

body {
  min-height: 100dvh;
  background: radial-gradient(70rem 34rem at 38% 8rem, #3a1420, transparent) no-repeat #140a0f;
}

main {
  color: var(--cream);
  background: none;
  display: grid;
  grid-template-columns: minmax(0, 1fr);
  gap: 0.75rem;
  max-width: 84rem;
  margin-inline: auto;
  padding: 0.75rem clamp(0.6rem, 2vw, 1.5rem) 1.5rem;
}

h2, h3 { font-family: var(--font-heading) }

.house { display: grid; grid-template-columns: minmax(0, 1fr) 27%; gap: 0.75rem }
.house > div { display: flex; flex-direction: column; gap: 0.75rem }

.theater {
  display: grid;
  grid-template-columns: minmax(0, 1fr) 18%;
  overflow: hidden;
  border: 1px solid #6b4c2a;
  border-radius: 12px;
  background: #1b1014;
  box-shadow: 0 12px 40px #0008;
}

.theater > :last-child { grid-column: 1 / -1 }

.panel {
  padding: 0.6rem 0.75rem 0.75rem;
  border: 1px solid var(--edge);
  border-radius: 12px;
  background: var(--panel);
}

.panel > header {
  display: flex;
  flex-wrap: wrap;
  align-items: baseline;
  gap: 0 0.75rem;
  margin-bottom: 0.4rem;
}

.panel h2 { margin: 0; color: var(--brass); font-size: 1.15rem }
.panel > header p { margin: 0; color: var(--dim); font-size: 0.82rem }

/* The control that the prompter is pointing at. */
.prompted { box-shadow: 0 0 0 2px #fff, 0 0 14px 3px #fff9; animation: beckon 0.7s 5 alternate }

@keyframes beckon {
  from { box-shadow: 0 0 0 2px #fffc, 0 0 4px #fff6 }
}

.rope-sun { --cord: #f6bd4f }
.rope-moon { --cord: #cdd8f7 }
.rope-star { --cord: #5fd8c4 }

/* Each mask keeps its color wherever it's drawn. */
.mask-rage { --paint: #f0604d }
.mask-mischief { --paint: #f79c42 }
.mask-joy { --paint: #f7dc5c }
.mask-fright { --paint: #8fd98a }
.mask-grief { --paint: #6cb8f0 }
.mask-slumber { --paint: #b39cf5 }
.mask-love { --paint: #f9a3cb }

/* On a laptop's short screen, the stage gives way to the wings until the notes fit below it. All
   the rest takes 28rem of the height, and the stage is 840 by 372. */
@media (width > 62rem) and (max-height: 56rem) {
  main, .house, .house > div { gap: 0.5rem }
  main { padding-top: 0.5rem }
  .theater { grid-template-columns: clamp(52%, (100dvh - 28rem) * 840 / 372, 82%) minmax(0, 1fr) }
}

@media (max-width: 62rem) {
  /* The latest peek and the prompter float over the page here, so a control that gets the focus
     scrolls clear of them. */
  html { scroll-padding-bottom: 4rem }
  html:has(aside.speaking) { scroll-padding-block: 6rem }

  .house { grid-template-columns: repeat(2, minmax(0, 1fr)) }
  .house > div { display: contents }
  .theater, .notebook, .house aside { grid-column: 1 / -1 }
}

@media (max-width: 40rem) {
  html:has(aside.speaking) { scroll-padding-block: min(10rem, 40vh) }
  .house, .theater { grid-template-columns: minmax(0, 1fr) }
}

@media (prefers-reduced-motion: reduce) {
  *, ::before, ::after { animation: none !important; transition: none !important }
}
