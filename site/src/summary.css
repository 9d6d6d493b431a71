.summary {
  display: flex;
  flex-wrap: wrap;
  align-items: end;
  justify-content: space-between;
  gap: 1rem 2rem;
}

h1 { margin: 0; font-size: 1.6rem; letter-spacing: -0.02em; overflow-wrap: anywhere }
hgroup p { margin: 0.1rem 0 0; color: var(--muted-foreground) }

.figures { display: flex; flex-wrap: wrap; gap: 0.5rem 2rem; margin: 0 }
dt { font-size: 0.75rem; font-weight: 400; color: var(--muted-foreground) }
dd { margin: 0; font-size: 1.2rem; font-weight: 600; font-variant-numeric: tabular-nums }
