.examples-title { margin-top: 1.2rem; font-size: 1.15rem }
.examples { display: grid; grid-template-columns: repeat(auto-fit, minmax(10rem, 1fr)); gap: 0.6rem }
.examples button {
  display: grid;
  align-content: start;
  gap: 0.2rem;
  padding: 0.8rem 0.9rem;
  border: 1px solid var(--line);
  border-radius: var(--radius);
  background: var(--sheet);
  line-height: 1.3;
  text-align: start;
}
.examples button:hover { border-color: var(--primary); background: var(--tint) }
.examples small { color: var(--muted-foreground) }

@media (max-width: 34rem) {
  .examples { grid-template-columns: 1fr }
}
