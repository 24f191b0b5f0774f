.hint { border-color: var(--wax-edge) }
.hint h2 { color: var(--honey); font-size: 1.3rem }

.premise, .report { display: grid; gap: .55rem }
.premise p { color: var(--supposed); font-style: italic }

.links { display: flex; flex-wrap: wrap; gap: .3rem }
.links [aria-pressed=true] { border-color: var(--supposed); background: var(--supposed); color: var(--wall) }

.report { padding-inline-start: .85rem; border-inline-start: 3px solid var(--tint) }
.asks { color: var(--tint) }

.conclusion { font: 700 1.2rem/1.3 var(--font-heading) }
