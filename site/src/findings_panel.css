.findings { min-height: 12rem }

/* Beside the editor, the findings take its height and scroll. */
.scroller { flex: 1 1 0; min-height: 10rem; overflow: auto }

ul { margin: 0; padding: 0; list-style: none }

.finding {
  --tone: var(--fault);
  position: relative;
  display: grid;
  grid-template-columns: auto 1fr auto;
  gap: 0.7rem;
  margin: 0;
  padding: 0.6rem 1rem;
  border-bottom: 1px solid var(--border);
}

.finding[data-kind="gap"], .finding[data-kind="conflict"] { --tone: var(--gap-color) }
.finding[data-kind="note"] { --tone: var(--muted-foreground) }
.finding[data-kind="note"] strong { font-weight: 500; color: var(--muted-foreground) }
.finding > :global(svg) { margin-top: 0.15rem; color: var(--tone) }
.finding p { margin: 0; font-size: 0.8rem; color: var(--muted-foreground); overflow-wrap: anywhere }

.finding:has(strong button):hover { background: var(--muted) }
.finding strong button { min-height: 0; padding: 0; font: inherit }

/* The title's button covers its whole row, apart from the links. */
.finding strong button::after { content: ""; position: absolute; inset: 0 }

.links {
  position: relative;
  display: flex;
  flex-direction: column;
  align-items: end;
  font-size: 0.8rem;
}

.welcome {
  display: grid;
  justify-items: center;
  gap: 0.6rem;
  padding: 2rem;
  text-align: center;
  color: var(--muted-foreground);
}

.welcome > :global(svg) { width: 2rem; height: 2rem }
.welcome.is-clean > :global(svg) { color: var(--good) }
.welcome p { max-width: 22rem; margin: 0 }

@media (max-width: 62rem), print {
  .scroller { flex: none; min-height: 0 }
}

@media screen and (max-width: 62rem) {
  .scroller { max-height: 24rem }
}
