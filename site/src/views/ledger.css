.ledger {
  margin-inline: 0;
  padding-inline: 1rem;
  border: 1px solid var(--border);
  border-radius: var(--radius);
  background: var(--background);
}

/* The mark goes under the name. Beside it, it would push the cost off a laptop's screen. */
.ledger :global(.chosen) { position: static; display: block; width: fit-content }
.on-hand { display: block }
