.speaker { display: grid; grid-template-columns: auto 1fr; align-items: center; gap: 0.75rem }
.verdict h2 { font-size: 1.2rem }
.verdict p { color: var(--faint); font-size: 0.92rem }
.pleased h2 { color: var(--calm) }
.puzzled h2 { color: var(--gold) }
