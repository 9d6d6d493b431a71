.bench {
  display: grid;
  grid-template-columns: 19rem minmax(0, 1fr);
  gap: 0.8rem 1rem;
  padding: 0.8rem 1rem;
  border: 1px solid #ffffff18;
  border-radius: 0.7rem;
  background: var(--bench);
  color: var(--foreground);
  print-color-adjust: exact;
}

.deck { display: grid; align-content: start; gap: 0.4rem; min-width: 0 }
.controls { display: flex; flex-wrap: wrap; align-items: center; gap: 0.25rem 1rem }
.buttons { display: flex }

.clock { font: 600 1.3rem var(--mono); color: var(--primary-text) }

.legend { display: flex; gap: 1rem; margin: 0 0 0 auto; padding: 0; list-style: none }

.legend li {
  display: flex;
  align-items: center;
  gap: 0.35rem;
  margin: 0;
  font-size: 0.75rem;
  color: var(--muted-foreground);
}

.legend li::before { content: ""; width: 0.9rem; height: 0.7rem; box-sizing: border-box }

.is-gap::before {
  background: repeating-linear-gradient(135deg, var(--gap-color) 0 3px, #4a3508 3px 5px);
}

.is-overlap::before {
  background: repeating-linear-gradient(45deg, var(--fault) 0 3px, #5c1019 3px 5px);
}

.is-flawed::before { border-bottom: 3px dotted var(--fault) }

.overview {
  appearance: none;
  width: auto;
  height: 1.1rem;
  min-height: 0;
  margin: 0 0 0 2.5rem;
  padding: 0;
  border-radius: 0;
  background: linear-gradient(to right, #ffffff12 var(--from), #ffffff48 0 var(--to), #ffffff12 0) center / 100% 8px no-repeat;
  cursor: pointer;
}

.overview::-webkit-slider-runnable-track { background: none }
.overview::-moz-range-track, .overview::-moz-range-progress { background: none }

.overview::-webkit-slider-thumb {
  appearance: none;
  width: 10px;
  height: 1rem;
  border-radius: 3px;
  background: var(--primary-text);
  border-image: none;
  box-shadow: none;
}

.overview::-moz-range-thumb {
  width: 10px;
  height: 1rem;
  border: 0;
  border-radius: 3px;
  background: var(--primary-text);
}

@media (max-width: 62rem) {
  .bench { grid-template-columns: minmax(0, 1fr) }
}
