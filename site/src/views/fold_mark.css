/* It sits in the corner of the book's picture. */
.chosen {
  position: absolute;
  top: 0;
  left: 0;
  padding: 0.05rem 0.5rem;
  border-radius: var(--radius) 0;
  background: var(--thread);
  color: #fff;
  font-size: 0.72rem;
  print-color-adjust: exact;
}
