.office { display: grid; gap: 0.7rem; padding: 1rem; border-radius: 14px; background: var(--panel) }
.buttons { display: flex; gap: 0.5rem }
.buttons button { flex: 1; min-height: 2.8rem; font: bold 1rem var(--font-mono) }
.remark { min-height: 2lh }
input[type="range"] { width: 100% }
