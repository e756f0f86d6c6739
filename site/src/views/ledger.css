.ledger {
  margin-inline: 0;
  padding-inline: 1rem;
  border: 1px solid var(--border);
  border-radius: var(--radius);
  background: var(--background);
}

/* The mark goes under the name. Beside it, it would push the cost off a laptop's screen. */
.ledger :global(.chosen) { position: static; display: block; width: fit-content }
.on-hand { display: block }

/* These gaps leave room for the widest figures, and the columns share whatever is left over. */
@media screen and (width > 52rem) {
  .ledger :global(:is(th, td):not(:first-child)) { padding-inline-start: 0.25rem }
  .ledger :global(:is(th, td):not(:last-child)) { padding-inline-end: 0.25rem }
}
