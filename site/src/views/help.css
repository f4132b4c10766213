.help { width: min(44rem, 100vw - 1.5rem); max-width: none; background: var(--panel); color: var(--cream) }
h2 { outline: none; font-size: 1.6rem }
h2, h3, b { color: var(--brass) }
h3 { margin-bottom: 0.4rem; font-size: 1.1rem }
li { margin-block: 0.35rem }
