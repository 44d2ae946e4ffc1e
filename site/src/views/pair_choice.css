.pair-choice { padding: 1rem; border: 1px solid var(--line); border-radius: var(--radius); background: var(--sheet) }
h3 { font-size: 1.2rem }
.chosen {
  display: flex;
  flex-wrap: wrap;
  gap: 0.5rem 1rem;
  align-items: center;
  justify-content: space-between;
  padding: 0.6rem 0.8rem;
  border-radius: var(--radius);
  background: var(--tint);
}
.chosen button { border: 1px solid var(--line); background: var(--paper) }
form { display: grid; grid-template-columns: repeat(2, minmax(0, 1fr)); gap: 0.7rem }
form > :not(label) { grid-column: 1 / -1; justify-self: start }
select { width: 100%; min-width: 0 }
