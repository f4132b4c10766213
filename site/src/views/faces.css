.face { stroke-linecap: round; stroke-linejoin: round }
.shell, .crest { stroke: var(--hollow); stroke-width: 2 }
.shell { fill: var(--paint) }
.crest { fill: color-mix(in oklab, var(--paint) 72%, var(--hollow)) }
.shade { fill: var(--hollow); opacity: 0.16 }
.holes { fill: var(--hollow) }
.brows, .nose { fill: none; stroke: var(--hollow); stroke-width: 4 }
.nose { stroke-width: 2.5; opacity: 0.4 }
.glint { fill: #fffaf0 }
.blush { fill: #e8455f; opacity: 0.45 }
