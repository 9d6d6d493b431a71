@import "stet/look";

@palette { color: #0d8a94; gray: cool }

/* What several views share is here. The rest is in a sheet beside each view's file. */
:root {
  --page-margin: max(1rem, 2vw, (100vw - 88rem) / 2);
  --mono: ui-monospace, "SF Mono", Menlo, Consolas, "Liberation Mono", monospace;
  --bench: #11151b;
  --fault: light-dark(#cf2238, #ff6b7a);
  --gap-color: light-dark(#a86200, #ffc14d);
  --good: light-dark(#13794a, #4fd694);
}

html, body { background: light-dark(#f1f3f5, #0a0d11) }

.page { display: block; min-height: 100dvh; padding: 0; border: 0; border-radius: 0 }

.page.dropping::after {
  content: "Drop an edit list to open it";
  position: fixed;
  inset: 1rem;
  z-index: 10;
  display: grid;
  place-items: center;
  border: 3px dashed var(--primary);
  border-radius: 1rem;
  background: color-mix(in oklch, var(--background) 88%, transparent);
  font-size: 1.5rem;
  font-weight: 600;
  pointer-events: none;
}

main {
  display: grid;
  grid-template-columns: minmax(0, 1fr);
  gap: 1rem;
  padding: 1.1rem var(--page-margin) 4rem;
}

.desk { display: grid; grid-template-columns: minmax(39.5rem, 3fr) minmax(0, 2fr); gap: 1rem }

.panel {
  display: flex;
  flex-direction: column;
  overflow: clip;
  border: 1px solid var(--border);
  border-radius: 0.7rem;
  background: var(--card);
}

.panel > header {
  display: flex;
  flex-wrap: wrap;
  align-items: center;
  justify-content: space-between;
  gap: 0.25rem 1rem;
  min-height: 2.6rem;
  padding: 0.4rem 1rem;
  border-bottom: 1px solid var(--border);
}

.panel > header h2 { margin: 0; font-size: 0.95rem }
.panel > header p { margin: 0; font-size: 0.8rem; color: var(--muted-foreground) }

.details { padding: 0.4rem 1rem 1rem }

.details-body {
  display: grid;
  grid-template-columns: minmax(0, 1fr);
  gap: 0.8rem;
  padding-top: 0.9rem;
}

.details-body tr { --row-background: var(--card) }
.details-body thead th { background: var(--card) }
.details-body > p { margin: 0 }
.hint { font-size: 0.8rem; color: var(--muted-foreground) }

.handles { display: flex; flex-wrap: wrap; align-items: center; gap: 0.5rem; margin: 0 }
.handles input { width: 4.5rem; text-align: end }

.panel-tools {
  display: flex;
  flex-wrap: wrap;
  align-items: center;
  justify-content: space-between;
  gap: 0.6rem 1rem;
}

.editor { --code-min-height: 15.5rem; --code-max-height: 15.5rem }

/* There's room here for a whole row whose reel column has 32 characters. */
@media (min-width: 85rem) {
  .desk { grid-template-columns: 59rem minmax(0, 1fr) }
}

@media (max-width: 62rem) {
  .desk { grid-template-columns: minmax(0, 1fr) }
}

/* All four tabs stay in sight on a phone. */
@media (max-width: 30rem) {
  .details [role="tablist"] { justify-content: space-between; gap: 0.5rem }
  .details [role="tab"] { flex: 0 1 auto; height: auto; white-space: normal }
}
