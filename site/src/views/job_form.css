section { display: grid; gap: 0.7rem; align-content: start }

.fields { display: grid; grid-template-columns: repeat(2, minmax(0, 1fr)); gap: 0.6rem; align-items: start }
.fields.three { grid-template-columns: repeat(3, minmax(0, 1fr)) }
.field input { width: 100%; min-width: 0; font-variant-numeric: tabular-nums }

.field small { display: none }
.field:has(:invalid) small { display: block }
.field:has(:invalid) .input { border-color: var(--destructive) }
