.curtain { transition: translate 0.6s cubic-bezier(0.5, 0, 0.6, 1) }

/* --curtain-time is curtain_time, in curtain.stet. */
.curtain.raised {
  translate: 0 -275px;
  visibility: hidden;
  transition: translate var(--curtain-time) ease-in-out, visibility 0s var(--curtain-time);
}

.fringe { stroke: var(--brass); stroke-width: 12; stroke-dasharray: 2 2; opacity: 0.8 }

.tear { scale: 0.3 0.85; transition: scale 0.35s cubic-bezier(0.3, 0.8, 0.4, 1.2) }
.tear.open { scale: 1 }
.hole { fill: #120f24; stroke: #3d0612; stroke-width: 12; stroke-linejoin: round }
.frayed { fill: none; stroke: #ec8b84; stroke-width: 1.5; vector-effect: non-scaling-stroke }
.glimpse { animation: light-up 0.5s }

@keyframes light-up {
  from { opacity: 0 }
}
