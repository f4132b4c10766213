.thrown { animation: toss 0.9s backwards }
.stem { fill: #4d9a55; stroke: #4d9a55; stroke-width: 1.5 }
.bloom { fill: #f0405e; stroke: #8d1029; stroke-width: 1.2 }
.bough { fill: none; stroke: #a5822c; stroke-width: 1.4; stroke-linecap: round }
.leaves { fill: #b4c454; stroke: #55661c; stroke-width: 0.6 }

@keyframes toss {
  0% { translate: 0 170px; scale: 2.4; rotate: -400deg; animation-timing-function: ease-out }
  60% { translate: 0 -110px; animation-timing-function: ease-in }
}
