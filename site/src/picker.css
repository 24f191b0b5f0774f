.picker { display: block; width: 100%; max-height: 62dvh; text-anchor: middle; stroke-linejoin: round }
.picker a { outline: none; text-decoration: none }

polygon { fill: var(--wax); stroke: var(--wax-edge); stroke-width: 2 }
text { fill: var(--cream); font-size: 32px }

[data-status=begun] polygon { fill: var(--wax-edge); stroke: var(--honey) }
[data-status=solved] polygon { fill: var(--honey) }
[data-status=solved] text { fill: var(--ink); font-weight: 700 }
a:is(:hover, :focus-visible, [aria-current]) polygon { stroke: var(--cream); stroke-width: 6 }

.solved-count { color: var(--faded); text-align: center }
