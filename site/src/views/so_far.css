.so-far { width: 100%; max-width: 28rem; margin-inline: auto }
.so-far :global(.away) { margin-top: 0.5rem }
.so-far > p { margin-top: 0.7rem; color: var(--muted-foreground); text-align: center }

@media (min-width: 56rem) {
  .so-far { position: sticky; top: 1rem }
}
