.meaning { padding-block: 0.35rem; white-space: normal; overflow-wrap: anywhere; text-align: start }

.meaning code {
  padding: 0;
  background: none;
  font: 0.78rem var(--mono);
  color: var(--muted-foreground);
  white-space: pre-wrap;
}

.meaning p { margin: 0 }
.meaning .danger { font-weight: 600 }

/* Events are what matter, so the other lines take up less room. */
.is-aside { display: flex; flex-wrap: wrap; align-items: baseline; gap: 0 1rem; padding-block: 0 }
.is-aside p { font-size: 0.8rem }

/* The column has a fixed width, so a badge that's longer still has to wrap. */
.lines .badge { white-space: normal }
