.choice {
  display: flex;
  align-items: center;
  gap: 0.5rem;
  padding: 0.6rem 0.9rem;
  border: 1px solid var(--line);
  border-radius: var(--radius);
  cursor: pointer;
}
.choice input { flex: none; margin: 0 }
.choice:has(:checked) { border-color: var(--primary); background: var(--tint) }

@media (max-width: 34rem) {
  .choice { flex: 1 1 auto }
}
