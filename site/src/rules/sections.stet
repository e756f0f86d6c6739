// The sections that a book's pieces make once they're nested and bound.
import ./binding { Binding }
import ./paper { Paper }
import ./pieces { Pieces }

// Every section has this many pages, except that the last may have fewer.
pub fn largest_section(pieces: Pieces, binding: Binding) -> Int {
  if binding == :as_folded { return pieces.main.pages }
  pages = 2 * pieces.leaves()
  if binding.sewn_in is some(size) { min(size, pages) } else { pages }
}

// The number of pages in each section, from the front of the book to the back.
pub fn section_sizes(pieces: Pieces, binding: Binding) -> List<Int> {
  spec pages = pieces.pages + pieces.blank_pages
  claim result.size > 0 and result.sum() == pages
  claim every size in result { size > 0 and size % 4 == 0 }
  claim result.max() == largest_section(pieces, binding)
  claim if binding == :as_folded { result == pieces.sizes() }
  claim if binding == :stapled { result.size == 1 }
  claim if binding.sewn_in is some(chosen) {
    every position, size in result {
      size == chosen or (size < chosen and position == result.size - 1)
    }
  }

  (total, full) = (2 * pieces.leaves(), largest_section(pieces, binding))
  full_count = (total - 1) / full
  var sizes = List.filled(full_count, full)
  sizes.push(total - full_count * full)
  sizes
}

pub fn is_too_thick(pieces: Pieces, binding: Binding, paper: Paper) -> Bool {
  claim result == not can_be_bound(pieces.pages + pieces.blank_pages, binding, paper)

  binding.thickest is some(most) and paper.thickness(largest_section(pieces, binding) / 2) > most
}

// A book of that many pages, with its blank ones, has no section that's too thick.
pub spec fn can_be_bound(pages: Int, binding: Binding, paper: Paper) -> Bool {
  is_thin_enough(min(pages, binding.sewn_in else pages), binding, paper)
}

// A section of that many pages would be shown as at most 3.0 mm if it's sewn, or 5.0 if stapled.
pub spec fn is_thin_enough(pages: Int, binding: Binding, paper: Paper) -> Bool {
  microns = pages / 2 * paper.caliper
  match binding {
    :as_folded => true
    :stapled => microns < 5050
    else => microns < 3050
  }
}
