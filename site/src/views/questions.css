.ask {
  display: grid;
  gap: 0.7rem;
  margin: 0;
  padding: 0.8rem 1rem;
  border: 1px solid var(--line);
  border-radius: var(--radius);
  background: var(--sheet);
}

/* A floated legend is laid out as any other child of its fieldset. */
legend { float: left; margin: 0; padding: 0 }
legend, .one-line { display: flex; align-items: center; gap: 0.7rem; font-size: 1rem; font-weight: 600 }
.one-line { width: 100%; cursor: pointer }
.one-line > span { flex: 1 }
.one-line input { flex: none; width: 1.4rem; height: 1.4rem; margin: 0 }
.one-line select { width: 45% }

.nights { display: grid; grid-template-columns: repeat(7, minmax(0, 1fr)); gap: 0.3rem }
.nights button {
  padding: 0.7rem 0;
  border: 1px dashed var(--muted-foreground);
  border-radius: 0.5rem;
  color: var(--muted-foreground);
  font-size: 0.85rem;
  text-align: center;
}
.nights [aria-pressed="true"] {
  border: 1px solid var(--primary);
  background: var(--primary);
  color: var(--primary-foreground);
  font-weight: 600;
}
.tally { color: var(--primary-text); font-weight: 600 }
.tally.short { color: var(--clay) }
