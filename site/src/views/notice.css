.notice {
  display: flex;
  align-items: center;
  justify-content: space-between;
  margin-bottom: 0.75rem;
  padding: 0.3rem 0.4rem 0.3rem 1rem;
}

button { flex: none }
