.picture { padding: 0.5rem 0.5rem 0.8rem }
.picture p { display: grid; margin: 0; font-size: 0.78rem; text-align: center }
.picture strong { font: 1.05rem var(--font-heading) }
svg { display: block; width: 100%; height: auto }

.sheet { fill: var(--offcut) }
.trim { fill: color-mix(in srgb, var(--paper) 45%, var(--offcut)) }
.spread { fill: var(--paper) }
.fibers { stroke: #3a28141c; stroke-dasharray: 2 17 1 9 2 23 1 13 }

.piece, .crease, .spine-fold, .arrow {
  fill: none;
  stroke-width: 1.5px;
  vector-effect: non-scaling-stroke;
}

.piece { stroke: var(--ink) }
.crease { stroke: var(--ink); stroke-width: 1px; stroke-dasharray: 4 3 }
.spine-fold { stroke: var(--thread) }
.arrow { stroke: currentColor; stroke-linecap: round }

.legend {
  display: flex;
  flex-wrap: wrap;
  gap: 0.25rem 1.1rem;
  margin: 0;
  padding: 0;
  font-size: 0.8rem;
  list-style: none;
  print-color-adjust: exact;
}

.legend li { display: flex; align-items: center; gap: 0.4rem; margin: 0 }
.legend i { min-width: 1.3rem; font-style: normal }
.key-cut { border-top: 2px solid var(--foreground) }
.key-crease { border-top: 1px dashed var(--foreground) }
.key-spine { border-top: 2px solid var(--thread) }
.key-offcut { height: 0.8rem; background: var(--offcut) }
