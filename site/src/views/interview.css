.interview { display: grid; gap: 2.5rem 4rem; align-items: start }
.question { display: grid; grid-template-columns: minmax(0, 1fr); gap: 1rem }
.promise { margin-top: 1.5rem; color: var(--clay); font-size: 1.08rem; font-weight: 600 }
.way-on { display: flex; flex-wrap: wrap; gap: 0.5rem; margin-top: 0.5rem }
.way-on button { min-height: 3rem; padding-inline: 1.3rem }
.way-on .primary { margin-inline-start: auto }

.steps { display: flex; gap: 0.4rem; padding-block: 0.5rem; counter-reset: step }
.steps button {
  flex: 1 1 auto;
  padding: 0.5rem 0.1rem;
  border-top: 4px solid var(--primary);
  border-radius: 0;
  color: var(--muted-foreground);
  font-size: 0.9rem;
  text-align: start;
  white-space: nowrap;
  counter-increment: step;
}
.steps button::before { content: counter(step); margin-inline-end: 0.4rem; font-weight: 700 }
.steps [aria-current] { color: var(--foreground); font-weight: 700 }
.steps [aria-current] ~ button { border-color: var(--line) }

@media (min-width: 56rem) {
  .interview { grid-template-columns: minmax(0, 4fr) minmax(0, 3fr) }
}

@media (max-width: 46rem) {
  .steps button:not([aria-current]) span { font-size: 0 }
}

@media (max-width: 34rem) {
  .promise { margin-top: 0 }
}

/* Forced colors take away backgrounds, but the look leaves the current step's colors to us. */
@media (forced-colors: active) {
  .steps [aria-current] { border-color: CanvasText; background: CanvasText; color: Canvas }
}

@media print {
  .steps { display: none }
}
