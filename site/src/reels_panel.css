.picture-only { margin: 0; margin-inline-end: auto }

.reel {
  display: inline-flex;
  align-items: center;
  gap: 0.5rem;
  white-space: normal;
  overflow-wrap: anywhere;
}

.reel::before {
  content: "";
  flex: none;
  width: 0.8rem;
  height: 1.05rem;
  background: oklch(0.6 0.13 var(--hue));
  clip-path: polygon(0 0, 65% 0, 100% 28%, 100% 100%, 0 100%);
}

.ranges { display: grid; gap: 0.3rem; margin: 0; padding: 0.4rem 0; list-style: none }

.ranges li {
  display: grid;
  grid-template-columns: 13rem 6rem minmax(4rem, 1fr) 7.5rem;
  align-items: center;
  gap: 0 0.9rem;
  margin: 0;
}

.ranges code { padding: 0; background: none; font: 0.85rem var(--mono); white-space: nowrap }
.ranges small { color: var(--muted-foreground); white-space: normal }
.ranges .unsure { display: block; white-space: normal }
.size { text-align: end; font-variant-numeric: tabular-nums }

.bar {
  position: relative;
  overflow: hidden;
  min-width: 3px;
  height: 0.8rem;
  border-radius: 3px;
  background: oklch(0.6 0.13 var(--hue));
  print-color-adjust: exact;
}

.again {
  position: absolute;
  inset-block: 0;
  background: repeating-linear-gradient(135deg, #ffffffb0 0 2px, transparent 2px 5px);
}

.total { display: inline-grid; justify-items: end }
.total small { color: var(--muted-foreground) }

@media (max-width: 62rem) {
  .ranges li { grid-template-columns: minmax(0, 1fr) auto; gap: 0.1rem 0.5rem }
  .ranges code { grid-column: 1 / -1 }
  .ranges .bar { order: 1; grid-column: 1 / -1 }
  .size { text-align: start }
  .total { justify-items: start }
}
