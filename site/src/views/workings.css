section { display: grid; gap: 0.55rem; break-inside: avoid; print-color-adjust: exact }
p, figure { margin: 0 }

.page-map { display: flex; flex-wrap: wrap; align-content: start; gap: 5px }

/* A stapled book's one section can take several lines. */
.gathering {
  display: flex;
  flex-wrap: wrap;
  gap: 1px;
  padding-left: 1px;
  border-left: 2px solid var(--muted-foreground);
}

.leaf { display: grid; gap: 1px }
.gathering i { width: 7px; height: 10px; background: var(--offcut) }
.gathering .blank { border: 1px solid var(--primary-text); background: none }

.setup, .binding { margin: 0; padding: 0; list-style: none }
.setup li, .binding li { margin: 0 }

.cuts { display: grid; grid-template-columns: repeat(auto-fit, minmax(13rem, 1fr)); gap: 1rem }
.cloth { border-radius: var(--radius) }
.cloth :global(svg) { max-height: 17rem }
figcaption { margin-top: 0.4rem; color: inherit; font-size: 0.85rem }

.usage { display: flex; height: 0.9rem; overflow: hidden; border-radius: 3px }

.shares {
  display: flex;
  flex-wrap: wrap;
  gap: 0.1rem 0.8rem;
  margin: 0;
  padding: 0;
  font-size: 0.8rem;
  list-style: none;
}

.shares li { margin: 0 }

.shares i {
  display: inline-block;
  width: 0.65rem;
  height: 0.65rem;
  margin-right: 0.3rem;
  border-radius: 2px;
}

.in-books, .pack i { background: light-dark(#3d6265, #7fb0b3) }
.spoiled { background: var(--thread) }
.offcuts { background: var(--offcut) }

.pack-row { display: flex; flex-wrap: wrap; gap: 4px }

.pack {
  display: flex;
  width: 2.6rem;
  height: 1.3rem;
  padding: 1px;
  border: 1px solid var(--muted-foreground);
  border-radius: 2px;
}

.total {
  display: flex;
  align-items: baseline;
  gap: 0.75rem;
  padding-top: 0.5rem;
  border-top: 3px double var(--border);
}

.total strong { font: 600 1.7rem var(--font-heading) }

/* One above the other, two cuts would run onto a second page, away from any warning. */
@media print {
  .cuts { grid-template-columns: repeat(auto-fit, minmax(10rem, 1fr)) }
}
