.controls {
  grid-column: 1 / -1;
  display: grid;
  gap: 0.3rem 0.7rem;
  min-width: 0;
  margin: 0;
  padding: 0.4rem 0.8rem 0.5rem;
  border: 0;
  border-radius: 0;
  background: var(--panel);
}

p { font-size: 0.92rem }

.group {
  display: flex;
  flex-flow: row;
  gap: 2px;
  min-width: 0;
  margin: 0;
  padding: 3px;
  border: 0;
  border-radius: 10px;
  background: #0f1d20;
}

button { flex: auto; color: var(--faint) }
