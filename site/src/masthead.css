.masthead {
  display: grid;
  grid-template-columns: 1fr auto auto;
  align-items: center;
  gap: .4rem 1rem;
  padding: 1rem 1.5rem;
}

h1 { display: flex; align-items: center; gap: .55em; margin: 0; font-size: 1.6rem; white-space: nowrap }
h1 svg { flex: none; width: 1.3em; fill: var(--honey) }
.hollow { fill: none; stroke: var(--honey); stroke-width: 12 }

nav { display: flex; padding: 3px; border-radius: 2rem; background: var(--panel) }

nav a {
  flex: 1;
  padding: .4rem .9rem;
  border-radius: 2rem;
  color: var(--faded);
  text-align: center;
  text-decoration: none;
}

nav a:hover { color: var(--cream) }
nav a[aria-current] { background: var(--wax-edge); color: var(--cream) }

.extras { display: flex; align-items: center }

@media (max-width: 62rem) {
  .help-words { display: none }
}

@media (max-width: 52rem) {
  .masthead { grid-template-columns: 1fr auto; gap: .25rem 0; padding: .4rem .5rem }
  h1 { gap: .35em; font-size: clamp(.9rem, 4.4vw, 1.4rem) }
  .extras button { padding-inline: .45rem }
  nav { grid-area: 2 / 1 / auto / -1 }
  nav a { padding: .3rem 0; font-size: .875rem }
}

@media (max-height: 30rem) and (min-width: 36rem) {
  .masthead { grid-template-columns: 1fr auto auto; gap: .5rem; padding: .2rem .75rem }
  h1 { font-size: clamp(.8rem, 2.3vw, 1.2rem) }
  nav { grid-area: auto }
  nav a { padding: .25rem 1.2vw; font-size: .875rem }
}
