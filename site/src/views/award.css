.award { display: flex; align-items: center; gap: 0.75rem; font-size: 2rem; line-height: 1 }
.award p { font-size: 0.92rem; line-height: 1.3 }
.finale { color: var(--calm) }
