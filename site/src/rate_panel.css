.advice {
  display: flex;
  flex-wrap: wrap;
  align-items: center;
  gap: 0.6rem 0.9rem;
  padding: 0.7rem 1rem;
  border: 1px solid color-mix(in oklch, var(--gap-color) 50%, transparent);
  border-radius: 0.7rem;
  background: light-dark(#fff6e0, #2a2008);
}

.advice > :global(svg) { width: 1.5rem; height: 1.5rem; color: var(--gap-color) }
.advice p { flex: 1 1 16rem; margin: 0 }
