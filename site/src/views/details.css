/* It hangs from the top, so that the folds stay under the pointer when its height changes. */
.details { width: min(68rem, 100vw - 1rem); max-width: none; margin-top: 1rem }

.heading {
  display: flex;
  flex-wrap: wrap;
  align-items: start;
  justify-content: space-between;
  gap: 0.6rem 1rem;
  position: relative;
  padding-right: 2.75rem;
}

.heading > :first-child { flex-grow: 1 }
.actions small { display: block; margin-top: 0.3rem }
.heading h2 { margin: 0; font-size: 2rem; line-height: 1.1 }
.heading p { margin: 0.2rem 0 0 }
.heading span { white-space: nowrap }
.on-hand-field { position: relative; width: 10rem }
.close { position: absolute; top: 0; right: 0 }

.sides { display: grid; grid-template-columns: minmax(0, 5fr) minmax(0, 9fr); gap: 1.25rem 2rem }
.side { display: grid; gap: 1.25rem; align-content: start }
figure { position: relative; margin: 0 }
figure :global(.cloth) { border-radius: var(--radius) }
figcaption { display: grid; margin-top: 0.4rem; color: inherit; font-size: 0.85rem }

@media screen and (max-width: 46rem) {
  .sides { grid-template-columns: minmax(0, 1fr) }
}

@media print {
  /* The printed sheet has the sheets on hand in its sums. */
  .actions, .close, .on-hand-field { display: none }
}
