.help { width: 42rem; background: var(--panel) }
.title { display: flex; align-items: center; justify-content: space-between }
.rules { display: grid; gap: 0.8rem }
h2, b { color: var(--manila) }
b { white-space: pre }
.tie { color: var(--gold) }
.wrong { color: var(--alarm) }
.rules :global(dl) { display: block; columns: 15rem; column-gap: 2rem }
