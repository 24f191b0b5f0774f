.check-bar {
  display: flex;
  align-items: center;
  gap: .3rem;
  padding: .35rem .4rem .35rem .75rem;
  border: 1.5px solid;
  border-radius: 14px;
  background: var(--wall);
  color: var(--honey);
}

.has-mistakes { color: var(--alarm) }

p { flex: 1; margin: .3rem 0; font-weight: 700 }
button { flex: none }
