.board {
  /* The board has the speaker's color, and each cell has its own. */
  --line-tint: var(--tint);
  grid-area: board;
  display: block;
  width: 100%;
  max-height: calc(100dvh - 7rem);
  margin: auto;
  overflow: visible;
  text-anchor: middle;
  user-select: none;
  -webkit-tap-highlight-color: transparent;
  touch-action: manipulation;
}

.rings-1 { max-width: 36rem }

.wall { fill: var(--wall); stroke: var(--wall); stroke-width: 22; stroke-linejoin: round; transition: 1.5s }

.beam { fill: var(--line-tint) }
.beam rect { opacity: .45 }

.finished .wall { fill: #7a4a08; stroke: #7a4a08 }

/* The comb stays in sight beside a hint that's taller than the window. */
@media (min-width: 52.01rem) {
  .board { position: sticky; top: 1rem; height: calc(100dvh - 7rem); margin-block: 0 }
}

@media (max-width: 52rem) {
  .board { max-height: min(max(52dvh, 16rem), var(--board-room, 100dvh)) }
  .rings-1 { max-height: max(36dvh, 14rem) }
}

@media (max-height: 30rem) and (min-width: 36rem) {
  .board { position: sticky; top: .25rem; height: calc(100dvh - 3.25rem); max-height: none; margin-block: 0 }
  .rings-1 { height: calc(100dvh - 7rem) }
}
