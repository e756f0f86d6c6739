.cards {
  display: grid;
  grid-template-columns: repeat(auto-fill, minmax(17rem, 1fr));
  gap: 1.25rem;
  margin: 0;
  padding: 0;
  list-style: none;
}

/* The cards share their rows, so that their names line up whether a book has one cut or two. */
.cards > :global(.paper-card) { grid-row: span 2; grid-template-rows: subgrid; row-gap: 0 }
