.explained { color: var(--muted-foreground); font-size: 0.9rem; line-height: 1.4 }
.rule { font-size: inherit; white-space: nowrap }

.policy header { display: flex; align-items: center; justify-content: space-between }
.rules { margin-inline: -0.7rem; padding: 0; list-style: none }
.rules li { margin: 0; padding: 0.55rem 0.7rem; border-radius: var(--radius); outline: none; break-inside: avoid }
.rules h3 { font: 600 1rem var(--font-sans) }
.rules p { margin-top: 0.15rem; color: var(--muted-foreground); font-size: 0.92rem; line-height: 1.4 }
.rules .cited { background: var(--tint) }

@media (forced-colors: active) {
  .rules .cited { border: 3px solid Highlight }
}

@media print {
  .rules { columns: 2 }
}
