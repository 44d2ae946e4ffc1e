.answer { display: grid; grid-template-columns: minmax(0, 1fr); gap: 2rem 3rem; align-items: start }
.answer :global(section) { display: grid; grid-template-columns: minmax(0, 1fr); gap: 0.9rem }
.headline { grid-column: 1 / -1; display: flex; flex-wrap: wrap; gap: 1rem; align-items: center; justify-content: space-between }
.headline em { color: var(--clay); font-style: normal; white-space: nowrap }
.headline .lead { margin-top: 0.4rem }
.arrangement > header { display: flex; gap: 0.5rem; align-items: center; justify-content: space-between }
.arrangement h2 { outline: none }
.arrangement > header button { flex: none; margin-block: -0.3rem }
.steady { padding: 1rem 1.2rem; border-radius: var(--radius); background: var(--tint) }

@media (min-width: 56rem) {
  .answer { grid-template-columns: minmax(0, 6fr) minmax(0, 5fr) }
}

@media screen {
  .answer .print-only { display: none }
}

@media print {
  .answer { grid-template-columns: minmax(0, 6fr) minmax(0, 5fr); gap: 1.5rem }
  .answer :global(.screen-only) { display: none }
  .print-only { grid-column: 1 / -1; break-inside: avoid }
}
