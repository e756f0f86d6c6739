.lineup {
  display: grid;
  grid-auto-flow: column;
  grid-auto-columns: minmax(16.5rem, 21rem);
  grid-template-rows: repeat(5, auto);
  gap: 0 1rem;
  margin: -0.25rem;
  padding: 0.25rem 0.25rem 1rem;
  overflow-x: auto;
  outline: none;
  list-style: none;
}

/* The cards share their rows, so that their figures and pictures line up. */
.lineup > :global(.paper-card) { grid-row: span 5; grid-template-rows: subgrid }

.verdict { margin: 0; padding: 0.35rem; font-size: 0.85rem; font-weight: 600; text-align: center }
.cheapest { background: var(--thread); color: #fff; print-color-adjust: exact }
.pages { padding: 0.9rem; print-color-adjust: exact }

/* Paper can't be scrolled, and a column can be taller than a page, so each card lies across it. */
@media print {
  .lineup { display: block; margin: 0; padding: 0; overflow: visible }

  .lineup > :global(.paper-card) {
    grid-template: auto auto 1fr / minmax(17rem, 1fr) repeat(2, minmax(0, 14rem));
    align-items: start;
    margin-bottom: 0.6rem;
  }

  .lineup :global(.caption) { grid-area: 2 / 1 }
  .lineup :global(.picture) { grid-row: 1 / 3 }
  .lineup :global(.picture + .picture) { grid-row: 1 / 4 }
  .lineup :global(.spine) { font-size: 1rem }
  .verdict { grid-area: 1 / 1 }
  .pages { grid-area: 3 / 1 / auto / 3; padding-top: 0 }
}
