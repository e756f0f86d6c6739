h3, p { break-after: avoid }
p { margin: 0.55rem 0 }

.bound-section {
  display: grid;
  grid-template-columns: 7.5rem minmax(0, 1fr);
  padding: 0.35rem 0;
  border-top: 1px solid var(--border);
  font-size: 0.85rem;
  break-inside: avoid;
}

h4 { margin: 0; font: inherit; font-weight: 600 }

ol {
  columns: 9rem;
  margin: 0;
  padding: 0;
  font-variant-numeric: tabular-nums;
  list-style: none;
}

li { margin: 0 }
