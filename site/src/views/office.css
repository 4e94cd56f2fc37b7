.office { display: grid; gap: 0.7rem; padding: 1rem; border-radius: 14px; background: var(--panel) }
.buttons { display: flex; gap: 0.5rem }
.buttons button { flex: 1; min-height: 2.8rem; font: bold 1rem var(--font-mono) }
.buttons button:not(.primary) { background: var(--edge) }
.speaker { display: grid; grid-template-columns: auto 1fr; align-items: center; gap: 0.75rem }
.verdict h2 { font-size: 1.2rem }
.verdict p { color: var(--faint); font-size: 0.92rem }
.pleased h2 { color: var(--calm) }
.puzzled h2 { color: var(--gold) }
.remark { min-height: 2lh }
input[type="range"] { width: 100% }
.stepper { display: flex; align-items: center; justify-content: space-between; margin: -0.3rem 0 }
.award { display: flex; align-items: center; gap: 0.75rem; font-size: 2rem; line-height: 1 }
.finale { color: var(--calm) }
.award p { font-size: 0.92rem; line-height: 1.3 }

@media (width < 64rem) {
  .office { border-radius: 0 0 14px 14px }
}
