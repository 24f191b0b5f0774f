.toolbar { display: flex; align-items: center; gap: .25rem }

.meter p { margin: 0 0 .35rem; color: var(--faded); font-size: .875rem }
.meter b { color: var(--cream) }

.jar { height: .4rem; border-radius: 1rem; background: var(--wax); overflow: hidden }
.jar div { height: 100%; background: var(--honey); transition: width .5s ease-out }

/* On a phone the keypad needs the room, and the bar says enough. */
@media (max-width: 52rem) {
  .meter p { position: absolute; clip-path: inset(50%) }
}

.hint-button { margin-inline-start: auto; border-color: var(--honey); color: var(--honey) }
