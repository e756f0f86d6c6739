section { display: grid; gap: 0.7rem; align-content: start }

.fields {
  position: relative;
  display: grid;
  grid-template-columns: repeat(2, minmax(0, 1fr));
  gap: 0.6rem;
  align-items: start;
}

.fields.three { grid-template-columns: repeat(3, minmax(0, 1fr)) }
