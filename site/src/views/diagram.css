/* The sheet's name is far enough down to clear the mark of a chosen fold. */
.picture { padding: 1.3rem 0.5rem 0.8rem; text-align: center }
.picture strong { font: 1.05rem var(--font-heading) }
figure { margin: 0 }
figcaption { display: grid; margin: 0; color: inherit; font-size: 0.78rem }

.last-cut {
  display: grid;
  grid-template-columns: 32% minmax(0, 1fr);
  align-items: center;
  gap: 0.3rem;
  margin-top: 0.5rem;
  text-align: start;
}

svg { display: block; width: 100%; height: auto }

.sheet { fill: var(--offcut) }
.trim { fill: color-mix(in srgb, var(--paper) 45%, var(--offcut)) }
.spread { fill: var(--paper) }
.fibers { stroke: #3a28141c; stroke-dasharray: 2 17 1 9 2 23 1 13 }

.piece, .crease, .spine-fold, .arrow {
  fill: none;
  stroke-width: 1.5px;
  vector-effect: non-scaling-stroke;
}

.piece { stroke: var(--ink) }
.crease { stroke: var(--ink); stroke-width: 1px; stroke-dasharray: 4 3 }
.spine-fold { stroke: var(--thread) }
.arrow { stroke: currentColor; stroke-linecap: round }

.legend {
  display: flex;
  flex-wrap: wrap;
  gap: 0.25rem 1.1rem;
  margin: 0;
  padding: 0;
  font-size: 0.8rem;
  list-style: none;
  print-color-adjust: exact;
}

.legend li { display: flex; align-items: center; gap: 0.4rem; margin: 0 }
.legend i { min-width: 1.3rem; font-style: normal }
.key-cut { border-top: 2px solid var(--foreground) }
.key-crease { border-top: 1px dashed var(--foreground) }
.key-spine { border-top: 2px solid var(--thread) }
.key-offcut { height: 0.8rem; background: var(--offcut) }
