.finale { border-color: var(--honey); box-shadow: 0 0 3rem -1rem var(--honey) }
.finale h2 { color: var(--honey); font-size: 1.7rem }
.finale .row { margin-top: .4rem }

.line { font: 1.15rem/1.35 var(--font-heading); animation: speak .6s backwards }

.swarm { pointer-events: none }

/* A bee is only seen in flight, so the comb is left clear once they've all landed. */
.flight { opacity: 0; animation: fly 3s ease-in-out 2 }

.wing { fill: white; fill-opacity: .8; stroke: var(--ink); stroke-width: .8 }
.body { fill: var(--honey-pale); stroke: var(--ink); stroke-width: 2 }
.stripes { stroke: var(--ink); stroke-width: 3.5 }
.head { fill: var(--ink) }

@keyframes speak {
  from { opacity: 0; translate: 0 .4rem }
}

@keyframes fly {
  from { scale: .3 }
  15%, 85% { opacity: 1; scale: .8 }
  to { translate: var(--x) var(--y); scale: .3 }
}
