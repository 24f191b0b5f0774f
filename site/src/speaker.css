.top { position: relative }

.speech { min-height: 2.6em; font: 1.3rem/1.3 var(--font-heading) }
.speech strong { color: var(--tint) }

/* A starting number takes the keypad's room, so that nothing jumps as the selection moves. */
.speaker { --key: 3.1rem; --small-key: 2.4rem }
.keypad, .given { height: calc(var(--key) + 2 * (var(--small-key) + .4rem)) }
.in-trial :is(.keypad, .given) { height: calc(var(--key) + var(--small-key) + .4rem) }
.given { display: flex; align-items: center; gap: .75rem; color: var(--faded) }

.given b {
  display: grid;
  place-items: center;
  width: 2.75rem;
  aspect-ratio: 1;
  border-radius: 50%;
  background: var(--cream);
  color: var(--ink);
  font-size: 1.6rem;
}

.keypad { display: grid; grid-template-columns: 4.25rem 1fr; align-items: center; gap: .4rem .5rem }
.keypad span { color: var(--faded); font-size: .8125rem }

.keys { display: grid; grid-auto-flow: column; grid-auto-columns: minmax(0, 3.25rem); gap: .25rem }
.keys button { padding: 0; border-radius: 9px; text-align: center; transition: background .15s }

.key { height: var(--key); background: var(--wax-edge); font-size: 1.4rem; font-weight: 700 }
.key:hover { background: color-mix(in srgb, var(--wax-edge), var(--honey) 30%) }
.key.out { background: var(--wax); color: var(--faded) }
.key[aria-pressed=true] { background: var(--honey); color: var(--ink) }

.strike { height: var(--small-key); border: 1px solid var(--wax-edge); color: var(--faded) }
.strike:hover { border-color: var(--faded) }

.strike[aria-pressed=true] {
  border-color: var(--alarm);
  background: linear-gradient(135deg, transparent 48%, var(--alarm) 48% 52%, transparent 52%);
}

.suppose { height: var(--small-key); border: 1px dashed var(--supposed); color: var(--supposed); font-style: italic }
.suppose:hover:enabled { background: color-mix(in srgb, var(--supposed) 20%, transparent) }
.awaited .suppose:enabled { background: var(--supposed); color: var(--ink) }
.suppose:disabled { opacity: .25 }

.so-far, .watchers { color: var(--faded); font-size: .875rem }
.so-far b { color: var(--supposed) }
.so-far[data-verdict=holds] { color: var(--honey) }
.so-far[data-verdict=broken] { color: var(--alarm) }

.watchers { padding-top: .75rem; border-top: 1px solid var(--wax) }
.watchers button { margin-inline: .3rem }

@media (max-width: 52rem), (max-height: 30rem) {
  .speech { font-size: 1.1rem }
}

@media (max-height: 30rem) {
  .speaker { --key: 2.5rem; --small-key: 2.1rem }
  .speech { font-size: 1rem; line-height: 1.2; min-height: 2.4em }
}
