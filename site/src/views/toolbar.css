.toolbar {
  grid-column: 1 / -1;
  display: flex;
  flex-flow: row wrap;
  align-items: center;
  gap: 0.5rem 0.7rem;
  padding: 0.6rem 0.8rem;
  background: var(--panel);
  container-type: inline-size;
}

button[aria-pressed] { padding-inline: 0.45rem }

.cap { width: 0.95rem; height: 0.95rem; border-radius: 50% }
.red { background: var(--red) }
.blue { background: var(--blue) }

/* The figures never wrap, which would push the deck down as the ink is used. */
.inkwell {
  flex: 1 1 11rem;
  display: grid;
  grid-template-columns: 1fr auto;
  gap: 0.3rem;
  min-width: 0;
  white-space: nowrap;
  font: bold 0.8rem var(--font-mono);
}

.gauge {
  grid-column: 1 / -1;
  position: relative;
  width: 100%;
  height: 9px;
  margin-bottom: 0.9rem;
  border-radius: 5px;
  background: #091314;
}

.used { height: 100%; border-radius: inherit; background: var(--manila) }

.target {
  position: absolute;
  top: -1px;
  display: grid;
  justify-items: center;
  translate: -50%;
  color: var(--gold);
  font-size: 0.9rem;
  --earned-star: currentColor;
}

/* A tick across the bar, from which the stars hang. */
.target::before {
  content: "";
  width: 2px;
  height: 12px;
  background: currentColor;
  box-shadow: 0 0 0 1px var(--panel);
}

.target.lost { color: var(--faint) }

@container (width < 53rem) {
  .name { display: none }
}

@media (width < 64rem) {
  .toolbar { justify-content: space-between; column-gap: 0.2rem; border-radius: 14px 14px 0 0 }
  .group, .group button { flex: auto }
  .inkwell { order: 1; flex-basis: 100% }
}
