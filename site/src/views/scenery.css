.brass { fill: var(--brass) }
.drape { stroke: #2c050e; stroke-width: 2 }
.swag { fill: #841428 }
.fold { fill: none; stroke: #560a1a; stroke-width: 4 }
.braid { fill: none; stroke: var(--brass); stroke-width: 3 }

.medal circle { fill: #3a0812; stroke: var(--brass); stroke-width: 2 }
.medal text { fill: var(--brass); font-size: 20px; font-weight: 700; text-anchor: middle }
.medal.torn circle { fill: var(--brass) }
.medal.torn text { fill: var(--hollow) }
