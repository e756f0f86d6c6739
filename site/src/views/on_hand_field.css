.on-hand-field { position: relative; width: 10rem }

/* The printed sheet has the number in its sums. */
@media print {
  .on-hand-field { display: none }
}
