svg { display: block; width: 100%; max-width: 26rem; margin-inline: auto; user-select: none }
text { fill: var(--dim); font-size: 12px; font-weight: 700; text-anchor: middle }
#matches.ready { color: var(--right) }

.margin { font-size: 9px; letter-spacing: 1px }
.band { fill: #180d12 }
.emblem { fill: var(--cord) }
.strand { fill: none; stroke: var(--paint); stroke-width: 3.5; stroke-linecap: round }
.slack { opacity: 0.45 }
.sight { fill: none; stroke: #a81c33; stroke-width: 11; opacity: 0.8 }
.asking { fill: var(--cream); font-size: 14px }
.unknown { fill: none; stroke: #7a5d69; stroke-width: 1.5; stroke-dasharray: 3 3 }
.match { fill: #8fdc9b22; stroke: var(--right) }

.spare-ropes { display: none; grid-template-columns: repeat(4, 1fr); gap: 0.4rem; margin-top: 0.5rem }

@media (max-width: 62rem) {
  .spare-ropes { display: grid }
}
