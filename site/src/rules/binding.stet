// How a book's folded pieces are held together.

// Only a sewn book has a set number of pages to a section. The limit on a section's thickness is in
// tenths of a millimeter.
pub table Binding | sewn_in: Int? | thickest: Int? {
  as_folded       | none          | none
  sewn_8          | 8             | 30
  sewn_12         | 12            | 30
  sewn_16         | 16            | 30
  sewn_20         | 20            | 30
  sewn_24         | 24            | 30
  sewn_32         | 32            | 30
  stapled         | none          | 50
}

// Whether a section can be made up of whole pieces that each have this many pages.
pub fn Binding.adds_up_from(self, pages: Int) -> Bool {
  require pages > 0

  if @sewn_in is some(size) { size % pages == 0 } else { true }
}
