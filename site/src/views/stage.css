.stage { display: block; width: 100%; user-select: none }
text { font-family: var(--font-heading); text-anchor: middle }

.covered { visibility: hidden; transition: visibility 0s 0.7s }
.hanger { transition: translate 0.7s cubic-bezier(0.5, -0.15, 0.3, 1.15) }
.sway { animation: sway 3s ease-in-out infinite alternate }
.string { stroke: var(--brass); stroke-width: 1.5 }
.name { fill: var(--cream); font-size: 15px; font-style: italic }
.mark { fill: var(--wrong); font-size: 24px }
.mark.right { fill: var(--right) }
.caption { fill: var(--cream); font-size: 16px; font-style: italic; letter-spacing: 0.5px }

@keyframes sway {
  from { rotate: -1.6deg }
  to { rotate: 1.6deg }
}

@media (max-width: 40rem) {
  .name, .caption { font-size: 24px }
}
