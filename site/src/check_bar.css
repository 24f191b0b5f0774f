/* It lies over the member's speech and takes no room, so the keys under that stay put. */
.check-bar {
  position: absolute;
  inset: -.5rem -.4rem -.15rem;
  display: flex;
  align-items: center;
  gap: .3rem;
  padding-inline: .75rem .3rem;
  border: 1.5px solid;
  border-radius: 14px;
  background: var(--wall);
  color: var(--honey);
}

.has-mistakes { color: var(--alarm) }

p { flex: 1; margin: 0; font-weight: 700 }
button { flex: none }
