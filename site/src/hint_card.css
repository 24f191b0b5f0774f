.hint { gap: .65rem; border-color: var(--wax-edge) }
.hint h2 { color: var(--honey); font-size: 1.3rem }

.premise { color: var(--supposed); font-style: italic }

.report {
  position: relative;
  display: grid;
  gap: .4rem;
  padding-inline-start: .85rem;
  border-inline-start: 3px solid var(--wax-edge);
}

.report.shown { border-color: var(--tint) }
.report:not(.shown, :hover) { opacity: .7 }

.asks { color: var(--tint) }
.asks button { padding: 0; text-align: start }

/* The whole of a report is the button that puts it on the board. */
.asks button::after { content: ""; position: absolute; inset: 0 }

.conclusion { font: 700 1.2rem/1.3 var(--font-heading) }

/* A long circle runs off the window, but where it leads stays in sight. */
footer {
  position: sticky;
  bottom: 0;
  display: grid;
  gap: .65rem;
  margin-bottom: -.6rem;
  border-top: 1px solid var(--wax-edge);
  padding-block: .6rem;
  background: var(--panel);
}
