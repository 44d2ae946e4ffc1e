.chart {
  grid-column: 1 / -1;
  padding: 0.8rem 1rem 0.5rem;
  border: 1px solid var(--line);
  border-radius: var(--radius);
  background: var(--sheet);
}
header { display: flex; gap: 0 1rem; align-items: baseline; justify-content: space-between }
label { color: var(--muted-foreground) }
output { font-weight: 600; font-variant-numeric: tabular-nums }
input { display: block; width: 100%; height: 1.6rem; min-height: 0; margin: 0; padding: 0 }

/* These are inset by half of the slider's thumb, so that its center lines up with them. */
.bars, .years { margin-inline: 8px }
.bars { display: flex; align-items: end; height: 4.5rem; margin-top: 0.4rem }
.bar {
  border-radius: 5px 5px 0 0;
  background: var(--siding);
  box-shadow: inset -1px 0 var(--sheet);
  font-weight: 700;
  text-align: center;
  white-space: nowrap;
}
.bar.current { background: var(--clay); color: var(--sheet) }
.years { position: relative; height: 1.3rem; color: var(--muted-foreground); font-size: 0.8rem }
.years span { position: absolute; translate: -50%; white-space: nowrap }
.ending { color: var(--muted-foreground); font-size: 0.8rem; text-align: end }

@media (max-width: 34rem) {
  header { flex-direction: column }
}

@media (forced-colors: active) {
  .bar { border: 1px solid CanvasText }
  .bar.current { forced-color-adjust: none; background: Highlight; color: HighlightText; box-shadow: none }
}

@media print {
  .chart { display: none }
}
