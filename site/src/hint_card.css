.hint { gap: .65rem; border-color: var(--wax-edge) }
.hint h2 { color: var(--honey); font-size: 1.3rem }

.reasoning { display: grid; gap: inherit }

.premise { color: var(--supposed); font-style: italic }

.report {
  position: relative;
  display: grid;
  gap: .4rem;
  padding-inline-start: .85rem;
  border-inline-start: 3px solid var(--wax-edge);
}

.report.shown { border-color: var(--tint) }
.report:not(.shown, :hover) { opacity: .7 }

.asks { color: var(--tint) }
.asks button { padding: 0; text-align: start }

/* The whole of a report is the button that puts it on the board. */
.asks button::after { content: ""; position: absolute; inset: 0 }

.conclusion { font: 700 1.2rem/1.3 var(--font-heading) }

/* A long circle runs off the window, but where it leads stays in sight. */
footer {
  position: sticky;
  bottom: 0;
  display: grid;
  gap: .65rem;
  margin-bottom: -.6rem;
  border-top: 1px solid var(--wax-edge);
  padding-block: .6rem;
  background: var(--panel);
}

.pager { display: none; flex-wrap: wrap; gap: .3rem }
.pager button { padding: .25rem .75rem; border: 1px solid var(--supposed); border-radius: 1rem; color: var(--supposed) }
.pager [aria-pressed=true] { background: var(--supposed); color: var(--ink) }

/* A phone has room for one report, so a circle has a button for each. If that's still too long, the
   reasoning scrolls, and its conclusion stays in sight. */
@media (max-width: 52rem), (max-height: 30rem) {
  .hint {
    grid-template-rows: minmax(0, 1fr) auto;
    align-self: stretch;
    min-height: 10rem;
    gap: .35rem;
    padding-block: .55rem;
    font-size: .875rem;
  }

  .hint h2, .conclusion { font-size: 1.05rem }
  .pager { display: flex }

  /* A glow at the bottom shows that there's more. The first layer scrolls, and covers it at the end. */
  .reasoning {
    margin-inline: -.4rem;
    padding-inline: .4rem;
    overflow-y: auto;
    scrollbar-width: thin;
    background:
      linear-gradient(transparent, var(--panel) 50%) bottom / 100% 3rem no-repeat local,
      radial-gradient(farthest-side at bottom, #f7b73380, transparent) bottom / 100% 1.25rem no-repeat;
  }

  .report { gap: .2rem }
  .report:not(.shown) { display: none }
  footer { position: static; gap: .35rem; margin: 0; padding-block: .35rem 0 }
}
