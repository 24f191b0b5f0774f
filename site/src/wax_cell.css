.cell { cursor: pointer; outline: none; stroke-linejoin: round }

.wax { fill: var(--wax); transition: fill .15s }
.cell:hover .wax { fill: color-mix(in srgb, var(--wax), var(--honey) 12%) }
.rim { fill: none; stroke: var(--wax-edge); stroke-width: 1.5 }

/* Honey rises in a cell once its report is true. */
.honey { fill: var(--honey); clip-path: inset(100% 0 0); transition: clip-path .5s ease-out }
[data-verdict=holds] .honey { clip-path: inset(0) }
[data-verdict=holds] .rim { stroke: var(--honey-pale) }

text { transition: fill .3s }
.pointer, .question { fill: var(--tint) }
.pointer { stroke: var(--wall); stroke-width: 1.2; paint-order: stroke }
.question { font-size: 14px; font-weight: 700 }
.name { fill: var(--faded); font: italic 12.5px var(--font-heading) }
.limits { fill: var(--faded); font-size: 17px }
.limits.long { font-size: 13px }
.narrowed .limits { fill: var(--honey-pale); font-weight: 700 }
.seal { fill: var(--cream) }

.number {
  fill: var(--cream);
  font-size: 29px;
  font-weight: 700;
  transform-box: fill-box;
  transform-origin: center;
  animation: land .25s ease-out;
}

.starter .number { fill: var(--ink) }

[data-verdict=holds] :is(.number, .name) { fill: var(--ink) }
[data-verdict=holds] .question { fill: var(--deep-tint) }

.cell[data-verdict=broken] .wax { fill: #5c1710 }
[data-verdict=broken] .rim { stroke: var(--alarm) }
.cross circle { fill: var(--alarm); stroke: var(--wall); stroke-width: 2 }
.cross path { stroke: var(--wall); stroke-width: 2.5; stroke-linecap: round }

/* The speaker, and the cells on her line. */
.cell.speaking .rim { stroke: var(--cream); stroke-width: 5 }
.cell:focus-visible .rim { stroke: white; stroke-width: 7 }
.speaking .wax { fill: color-mix(in srgb, var(--wax), var(--cream) 14%) }
[data-standing] .wax { fill: color-mix(in srgb, #221a14, var(--line-tint) 20%) }
.cell[data-standing] .rim { stroke: var(--line-tint) }
[data-standing=definite] .rim { stroke-width: 4 }
[data-standing=possible] .rim { stroke-width: 2.5; stroke-dasharray: 6 4 }

/* While a hint is open, whoever has no part in it steps back. */
.cell { transition: opacity .2s }
:global(.hinting) .cell:not(.speaking, .supposed, [data-standing]) { opacity: .4 }
.cell.supposed :is(.number, .limits) { fill: var(--supposed); font-style: italic }

/* A trial's marks. */
.slip { fill: var(--wall); stroke: var(--supposed); stroke-width: 2; stroke-dasharray: 5 3.5 }
.if { fill: var(--ink); font: italic 700 18px var(--font-heading) }
.cell[data-pencil] :is(.number, .limits) { fill: var(--supposed); font-style: italic }
[data-pencil=supposition] .slip { fill: var(--supposed); stroke: var(--wall); stroke-dasharray: none }
.cell[data-pencil=supposition] .number { fill: var(--ink); translate: 8px 0 }

.count-badge circle { fill: var(--wall); stroke: var(--line-tint); stroke-width: 1.5 }
.count-badge text { fill: var(--line-tint); font-size: 11.5px; font-weight: 700 }
[data-standing=definite] .count-badge circle { fill: var(--line-tint); stroke: var(--wall) }
[data-standing=definite] .count-badge text { fill: var(--wall) }

/* A phone has little room for the largest comb, so its words are larger. */
@media (max-width: 34rem), (max-height: 30rem) {
  :global(.rings-3) .question { font-size: 18px }
  :global(.rings-3) .limits { font-size: 22px; translate: 0 3px }
  :global(.rings-3) .limits.long { font-size: 15px }
  :global(.rings-3) .name { font-size: 17px; translate: 0 2px }
}

@keyframes land {
  from { scale: 1.6; opacity: 0 }
}
