.trial-bar {
  display: flex;
  align-items: center;
  gap: .3rem;
  padding: .35rem .4rem .35rem .75rem;
  border: 1.5px dashed var(--supposed);
  border-radius: 14px;
  background: var(--wall);
}

p { flex: 1; margin: 0; color: var(--supposed); font-size: .875rem; font-style: italic; line-height: 1.15 }
b { white-space: nowrap }

button { flex: none; padding-inline: .65rem }
.rule-out { background: var(--alarm); color: var(--ink) }
