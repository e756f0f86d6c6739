// How a book's folded pieces are held together.

// Only a sewn book has a set number of pages to a section.
pub table Binding | sewn_in: Int? {
  as_folded       | none
  sewn_8          | 8
  sewn_12         | 12
  sewn_16         | 16
  sewn_20         | 20
  sewn_24         | 24
  sewn_32         | 32
  stapled         | none
}

// Whether a section can be made up of whole pieces that each have this many pages.
pub fn Binding.adds_up_from(self, pages: Int) -> Bool {
  require pages > 0

  if @sewn_in is some(size) { size % pages == 0 } else { true }
}
