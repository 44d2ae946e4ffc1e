.masthead { display: flex; align-items: center; gap: 0.7rem }
.masthead > :global(svg) {
  flex: none;
  width: 2.6rem;
  height: 2.6rem;
  padding: 0.55rem;
  border-radius: var(--radius);
  background: var(--primary);
  color: var(--primary-foreground);
}
.masthead p { display: grid; margin-inline-end: auto; line-height: 1.2 }
.masthead strong { font: 700 1.25rem/1.15 var(--font-heading) }
.masthead small, .small-print { color: var(--muted-foreground); font-size: 0.82rem }
.small-print { padding-block: 2.5rem 2rem }

@media (max-width: 34rem) {
  .masthead button { gap: 0; padding-inline: 0.6rem }
  .masthead button span { font-size: 0 }
}

@media print {
  .masthead button { display: none }
}
