.lineup {
  display: grid;
  grid-auto-flow: column;
  grid-auto-columns: minmax(16.5rem, 21rem);
  grid-template-rows: repeat(5, auto);
  gap: 0 1rem;
  margin: -0.25rem;
  padding: 0.25rem 0.25rem 1rem;
  overflow-x: auto;
  outline: none;
  list-style: none;
}

/* The cards share their rows, so that their figures and pictures line up. */
.lineup > :global(.paper-card) { grid-row: span 5; grid-template-rows: subgrid }

.verdict { margin: 0; padding: 0.35rem; font-size: 0.85rem; font-weight: 600; text-align: center }
.cheapest { background: var(--thread); color: #fff }
.pages { padding: 0.9rem }
