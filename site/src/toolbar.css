.toolbar { display: flex; align-items: center }

.meter p { margin: 0 0 .35rem; color: var(--faded); font-size: .875rem }
.meter b { color: var(--cream) }

.jar { height: .4rem; border-radius: 1rem; background: var(--wax); overflow: hidden }
.jar div { height: 100%; background: var(--honey); transition: width .5s ease-out }

/* On a phone the keypad needs the room, and the bar says enough. */
@media (max-width: 52rem) {
  .meter p { position: absolute; clip-path: inset(50%) }
}

.check-button { margin-inline: auto .25rem }
.hint-button { border-color: var(--honey); color: var(--honey) }

/* Where the panel is narrow, or the meter shares the row, there's only room for their words. */
@media (max-width: 24rem), (52rem < width < 72rem), (max-height: 30rem) {
  .check-button, .hint-button { padding-inline: .6rem }
  .beside-word { display: none }
}
