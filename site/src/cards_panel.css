.entry { display: grid; grid-template-columns: repeat(2, minmax(0, 1fr)); gap: 0.8rem 2rem }
label { margin: 0 }
.entry label { align-content: start }
.entry textarea { min-height: 6.5rem; max-height: 14rem; font-family: var(--mono) }

.how { display: grid; gap: 0.5rem; color: var(--muted-foreground) }
.how p, .how pre { margin: 0 }

.tally { display: flex; flex-wrap: wrap; align-content: center; gap: 0.5rem 2rem; margin: 0 }
.tally dd { margin: 0; font-size: 1.75rem; font-weight: 600; font-variant-numeric: tabular-nums }

ul { margin: 0; padding: 0; list-style: none }
li { margin: 0 }
.bad-lines:empty { display: none }
.bad-lines, .card-name, .reasons { white-space: normal; overflow-wrap: anywhere; text-align: start }

/* A reason may name thousands of lines. */
.reasons li { max-height: 6lh; overflow-y: auto }

.kept > li { margin-top: 0.5rem }

hgroup { margin-top: 0.6rem }
hgroup h3 { margin: 0; font-size: 1rem }
hgroup p { margin: 0; font-size: 0.85rem }

@media (width > 62rem) {
  .verdicts :global(td) { padding-block: 0.5rem; vertical-align: baseline }
}

@media (max-width: 62rem) {
  .entry { grid-template-columns: minmax(0, 1fr) }
}
