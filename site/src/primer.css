.primer {
  display: flex;
  flex-wrap: wrap;
  gap: 1rem;
  margin: 0;
  padding: 1.2rem 1rem;
  list-style: none;
}

li { display: grid; flex: 1 1 8rem; align-content: start; gap: 0.2rem; margin: 0 }
small { color: var(--muted-foreground) }

code {
  margin-bottom: 0.3rem;
  padding: 0 0 0.4rem;
  border-bottom: 3px solid var(--primary);
  border-radius: 0;
  background: none;
  font: 1.15rem var(--mono);
  white-space: nowrap;
}
