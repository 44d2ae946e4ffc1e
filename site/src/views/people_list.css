.people { display: grid; gap: 0.5rem; margin: 0; padding: 0; list-style: none; outline: none }
.people:not(:has(li)) { display: none }
.people li {
  display: flex;
  align-items: center;
  gap: 0.2rem;
  margin: 0;
  padding: 0.6rem 0.8rem;
  border: 1px solid var(--line);
  border-radius: var(--radius);
  background: var(--sheet);
}
.people div { display: grid; flex: 1; margin-inline-start: 0.6rem; line-height: 1.3 }
.people small { color: var(--muted-foreground) }
.add-person { min-height: 3rem }
