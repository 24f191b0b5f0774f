@import "stet/look";

@palette { color: #f5b02e; gray: warm }

/* The page is the inside of a hive, so it's dark whatever the device prefers. */
:root {
  --font-heading: "Iowan Old Style", "Palatino Linotype", Palatino, Georgia, "Liberation Serif", serif;
  --radius: 12px;
  --night: #150e07;
  --wall: #0c0703;
  --wax: #352513;
  --wax-edge: #5a401e;
  --panel: #21170c;
  --honey: #f7b733;
  --honey-pale: #ffe09a;
  --cream: #fff3d9;
  --faded: #bfa782;
  --ink: #2b1700;
  --supposed: #d7b3ff;
  --alarm: #ff7a66;
}

/* Each kind of question has a color, and a deeper one for use on honey. */
.asks-odd { --tint: #5fe0c0; --deep-tint: #04493b }
.asks-larger { --tint: #ff9ccb; --deep-tint: #7a0f43 }
.asks-equal { --tint: #9cc4ff; --deep-tint: #17357a }

body {
  background: radial-gradient(70rem 50rem at 36% 50%, #3d270b, transparent 75%) fixed, var(--night);
  color: var(--cream);
}

.page {
  display: grid;
  grid-template-rows: auto 1fr;
  min-height: 100dvh;
  max-width: 82rem;
  margin-inline: auto;
  background: none;
  color: inherit;
}

h2, h3 { font-family: var(--font-heading) }

.play {
  display: grid;
  grid-template: "board lede" auto "board panel" 1fr / minmax(0, 1fr) clamp(20rem, 33vw, 25rem);
  gap: 1rem 2rem;
  padding: 0 1.5rem 1rem;
}

/* The side hangs from a fixed height, so that its buttons stay put whatever it has to say. */
.lede {
  grid-area: lede;
  margin: max(0rem, 50dvh - 23.5rem) 0 0;
  color: var(--faded);
  font: 1.1rem/1.35 var(--font-heading);
}

.lede b { color: var(--cream); font-weight: 400 }

.panel { grid-area: panel; display: grid; align-content: start; gap: .6rem }

.sheet {
  display: grid;
  gap: .85rem;
  padding: 1.15rem 1.25rem;
  border: 1px solid var(--wax);
  border-radius: 16px;
  background: var(--panel);
}

.sheet :is(p, h2) { margin: 0 }

/* Toasts start over the title, and keep to the comb's part of the window, away from the keys. */
.toasts { --toasts-inset: 0 auto auto .5rem; max-height: calc(100dvh - 1rem); overflow-y: auto }
.toast { flex: none; font-size: .875rem }

/* A toast that has its own Dismiss needs no × as well, nor a reminder of the key for it. */
.toast button ~ :is(button, kbd) { display: none }

@media (max-width: 52rem) {
  .toasts { width: min(100vw - 1rem, 32rem); max-height: 50dvh }
  .play { grid-template: "lede" "board" "panel" 1fr / minmax(0, 1fr); gap: .25rem; padding-inline: .5rem }
  .lede { margin: .25rem .5rem 0; font-size: .95rem; text-align: center }
  .lede:not(.for-newcomer) { display: none }
  .panel { gap: .4rem; width: min(100%, 32rem); margin-inline: auto }
  .sheet { gap: .6rem; padding: .8rem }
}

/* A phone on its side has the panel beside the comb, and no height to spare. */
@media (max-height: 30rem) and (min-width: 36rem) {
  .play {
    grid-template: "board panel" auto "lede panel" 1fr / minmax(0, 1fr) min(26rem, 54vw);
    gap: 0 .75rem;
    padding: 0 .75rem .25rem;
  }

  .lede { margin: 0; font-size: .875rem; text-align: center }
  .lede:not(.for-newcomer) { display: none }
  .panel { grid-template-columns: 1fr auto; align-items: center; gap: .3rem .5rem }
  .panel > section { grid-column: 1 / -1 }
  .toasts { max-width: calc(46vw - 1.5rem); max-height: calc(100dvh - 1rem) }
  .sheet { gap: .4rem; padding: .55rem .8rem }
}

/* On a phone, a hint has just the room that's left. On a short one, the comb gives some up. */
@media (max-width: 52rem), (max-height: 30rem) {
  .page:has(.hint) { height: 100dvh; --board-room: max(100dvh - 26rem, 12rem) }
  .page:has(.hint) .play { min-height: 0; padding-bottom: .25rem }
  .page:has(.hint) .panel { min-height: 0 }
}

@media (prefers-reduced-motion: reduce) {
  *, ::before, ::after { animation: none !important; transition: none !important }
}

dialog { background: var(--panel); color: var(--cream) }

.dialog-top { display: flex; flex-direction: row; align-items: center; justify-content: space-between }
.dialog-top h2 { margin: 0; font-size: 1.5rem }
