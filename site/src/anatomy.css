.anatomy {
  grid-column: 1 / -1;
  min-height: 3.3rem;
  padding-top: 0.6rem;
  border-top: 1px solid #ffffff18;
}

p { margin: 0.6rem 0 0; color: var(--muted-foreground) }

/* The columns keep their places from one shot to the next, so that they don't dance during play. */
dl {
  display: grid;
  grid-template-columns: 5rem 1fr 1fr 1fr 14.5rem 14.5rem 9.5rem;
  gap: 0.6rem 1.2rem;
  margin: 0;
}

dl > div { min-width: 0 }
dt { font-size: 0.72rem; font-weight: 400; color: var(--muted-foreground) }
dd { overflow: hidden; margin: 0; text-overflow: ellipsis; white-space: nowrap }

.side dd {
  padding-bottom: 0.35rem;
  background: linear-gradient(var(--primary-text) 0 0) left bottom / var(--length) 3px no-repeat;
  font: 0.875rem / 1.3rem var(--mono);
}

.is-flawless { color: var(--good) }
.is-flawed { color: var(--fault); font-weight: 600 }

@media (max-width: 78rem) {
  dl { grid-template-columns: repeat(4, 1fr) }
}

@media (max-width: 62rem) {
  dl { grid-template-columns: 1fr 1fr }
  .side { grid-column: 1 / -1 }
}
