.field input { width: 100%; min-width: 0; font-variant-numeric: tabular-nums }

/* The hint floats. If it took up room, its going would move a control from under a click. */
.field small {
  display: none;
  position: absolute;
  inset: calc(100% + 0.3rem) 0 auto;
  z-index: 1;
  padding: 0.4rem 0.6rem;
  border: 1px solid;
  border-radius: var(--radius);
  background: var(--card);
  pointer-events: none;
}

/* Several entries can be wrong at once, and their hints would lie on top of each other. */
.field:has([aria-invalid="true"]:focus) small { display: block }
.field:has([aria-invalid="true"]) .input { border-color: var(--destructive) }
