.contributors {
  display: grid;
  grid-template-columns: 4.25rem 1fr;
  align-items: baseline;
  gap: .4rem .5rem;
  margin: 0;
}

dt { color: var(--faded); font-size: .8125rem; font-weight: 400 }
dd { display: flex; flex-wrap: wrap; gap: .3rem; margin: 0 }

.member, .nobody { padding: .05rem .5rem; border: 1.5px solid transparent; font-size: .875rem }
.nobody { padding-inline: 0; color: var(--faded); font-style: italic }
.member { border-color: var(--tint); border-radius: 1rem; white-space: nowrap }
.definite .member { background: var(--tint); color: var(--wall) }
.possible .member { border-style: dashed }
