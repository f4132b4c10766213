details { max-width: 26rem; margin: 0.4rem auto 0; padding: 0; border: 0; color: var(--dim) }
summary { padding-block: 0.2rem }
p { margin: 0 0 0.3rem; font-size: 0.82rem }

/* These columns line up with the forecast's. */
div { display: grid; grid-template-columns: 26fr repeat(7, 40fr); place-items: center; min-height: 2.6rem; margin: 0 }
svg { width: 100% }
