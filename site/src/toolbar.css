.toolbar {
  display: flex;
  flex-wrap: wrap;
  align-items: center;
  gap: 0.5rem 1rem;
  padding: 0.55rem var(--page-margin);
  background: var(--bench);
  color: var(--foreground);
}

.name { display: flex; align-items: center; gap: 0.5rem; margin-inline-end: auto; font-weight: 650 }
.name :global(svg) { width: 1.3rem; height: 1.3rem; color: var(--primary-text) }

.rate { display: flex; align-items: center; gap: 0.5rem; margin: 0; white-space: nowrap }
.rate select { width: auto }

.actions { display: flex; flex-wrap: wrap }

@media (max-width: 44rem) {
  .actions { order: 1; flex-basis: 100%; justify-content: space-between }
  .rate { font-size: 0 }
  .rate select { max-width: 10rem; font-size: 1rem }
}

@media print { .toolbar { display: none } }
