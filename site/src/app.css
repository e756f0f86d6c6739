.desk {
  display: grid;
  grid-template-columns: 18.5rem minmax(0, 1fr);
  gap: 1.25rem 2.25rem;
  max-width: 104rem;
  margin: auto;
  padding: 1.25rem 2rem 3rem;
}

header {
  grid-column: 1 / -1;
  display: flex;
  flex-wrap: wrap;
  align-items: baseline;
  gap: 0.25rem 1.25rem;
  padding-bottom: 0.9rem;
  border-bottom: 3px double var(--muted-foreground);
}

h1 { margin: 0; font-size: clamp(1.7rem, 4vw, 2.3rem) }

header p {
  margin: 0 auto 0 0;
  color: var(--muted-foreground);
  font: italic 1.1rem var(--font-heading);
}

header .row { --gap: 1rem }

aside {
  position: sticky;
  top: 0;
  align-self: start;
  display: grid;
  gap: 1.6rem;
  max-height: 100dvh;
  margin: -0.5rem;
  padding: 0.75rem 0.5rem;
  overflow-y: auto;
}

.foldable { display: contents }
.unfold { display: none }

main { display: grid; grid-template-columns: minmax(0, 1fr); gap: 1rem; align-content: start }
main h2 { margin: 0; font-size: clamp(1.2rem, 4vw, 1.55rem) }

@media (max-width: 52rem) {
  .desk { grid-template-columns: minmax(0, 1fr); gap: 0.9rem; padding: 1rem }
  aside { position: static; gap: 1rem; max-height: none }
  .unfold { display: inline-flex }
  .foldable:not(.open) { display: none }
}

/* An open paper is printed by itself, as a sheet for the workshop. */
@media print {
  .desk { display: block; padding: 0 }
  aside, header .row, .desk:has(> :global(dialog)) > :is(header, main) { display: none }
}
