.loupe {
  display: grid;
  grid-template-rows: repeat(3, 1fr);
  gap: 0.4rem;
  padding: 0.6rem 0.7rem 0.75rem;
  border-radius: 10px;
  background: var(--backdrop);
}

p {
  display: flex;
  justify-content: space-between;
  margin-bottom: 0.2rem;
  font: 0.78rem var(--font-mono);
}

svg { display: block; width: 100% }
span { color: var(--faint) }
.tie { color: var(--gold) }
.wrong_card { color: var(--alarm) }
