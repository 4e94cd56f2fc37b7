.ticket {
  display: grid;
  gap: 0.4rem;
  padding: 1rem 1.1rem 0.8rem;
  border-radius: 0 10px 10px 10px;
  clip-path: polygon(14px 0, 100% 0, 100% 100%, 0 100%, 0 20px);
  background: var(--manila);
  color: #33291a;
}

h2 { font-size: 1.35rem }
.eyebrow { color: #6d5a33 }

/* The button lies at the end of the hint's first row, under the Best that it goes back to. */
details, button { grid-area: 5 / 1 }

button {
  z-index: 1;
  place-self: start end;
  border: 1px solid #6d5a33;
  background: #fbf3d9;
  color: inherit;
}

details { padding: 0; border: 0; background: none }
summary { width: fit-content; padding: 0; color: #6d5a33 }
details p { margin: 0.3rem 0 0; white-space: pre-line }

.targets {
  display: flex;
  flex-wrap: wrap;
  justify-content: space-between;
  gap: 0.2rem 0.6rem;
  padding: 0.45rem 0;
  border-block: 1px dashed #b9a570;
  font: bold 0.75rem var(--font-mono);
}

/* Gold wouldn't show on manila. */
.targets > span { display: flex; align-items: center; gap: 0.3rem; --earned-star: currentColor }
