.entries { display: grid; gap: 0.6rem; margin: 0; padding: 0; list-style: none }
li {
  display: flex;
  gap: 0.9rem;
  margin: 0;
  padding: 0.8rem 1rem;
  border: 1px solid var(--line);
  border-radius: var(--radius);
  background: var(--sheet);
  break-inside: avoid;
}
li[aria-current] { border-color: var(--primary); background: var(--tint) }
li > div { display: grid; gap: 0.25rem; justify-items: start }
h3 { font-size: 1.2rem }
h3 time { margin-inline-end: 0.3rem; white-space: nowrap }
h3 small { color: var(--muted-foreground); font: 400 0.85rem var(--font-sans); white-space: nowrap }
button { margin-top: 0.3rem; border: 1px solid var(--line); background: var(--paper) }

/* The new count, in the shape of a house. */
.count {
  flex: none;
  width: 2.6rem;
  height: 2.7rem;
  background: var(--primary);
  color: var(--primary-foreground);
  font: 700 1.25rem/3.2rem var(--font-sans);
  text-align: center;
  clip-path: polygon(50% 0, 100% 38%, 90% 38%, 90% 100%, 10% 100%, 10% 38%, 0 38%);
  print-color-adjust: exact;
}

@media (forced-colors: active) {
  li[aria-current] { border: 3px solid Highlight }
}
