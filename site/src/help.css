.help { width: min(36rem, 100vw - 1.5rem); max-width: none }

figure { display: flex; flex-wrap: wrap; align-items: center; gap: 0 1rem; margin-block: .25rem }
figure + p { margin-top: 1rem }
figcaption { color: var(--tint); font-size: .875rem }
svg { width: 19rem; max-width: 100%; text-anchor: middle; stroke-linejoin: round; pointer-events: none }

.other polygon { fill: var(--wax); stroke: var(--wax-edge); stroke-width: 2 }
.other text { fill: var(--faded); font-size: 32px; font-weight: 700 }
.counted polygon { stroke: var(--tint); stroke-width: 4 }
.counted text { fill: var(--cream) }
