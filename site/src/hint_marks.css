.hint-marks { --mark: var(--cream); pointer-events: none }
.supposing { --mark: var(--supposed) }
.impossible { --mark: var(--alarm) }

.new-limits rect { fill: var(--mark); stroke: var(--wall); stroke-width: 2 }
.new-limits text { fill: var(--wall); font-size: 16px; font-weight: 700 }

.stop { fill: var(--mark); stroke: var(--wall); stroke-width: 2 }

/* Seven dots make a wall, so two strides along the same one have the same dots. */
.trail {
  fill: none;
  stroke: var(--mark);
  stroke-width: 4.5;
  stroke-linecap: round;
  stroke-dasharray: .1 8.148;
  animation: march 1.2s linear 5;
}

@keyframes march {
  to { stroke-dashoffset: -16.496 }
}
