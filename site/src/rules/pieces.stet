// How a book's pages are divided among its folded pieces.
import ./job { PageCount }
import ./layout { Fold }

// A run of pieces with the main fold, and then the last one, which has any blank pages.
pub type Pieces {
  pub readonly pages: PageCount,
  pub readonly main: Fold,
  pub readonly main_count: Int,
  pub readonly last: Fold,
  pub readonly blank_pages: Int,
}
  claim @main_count >= 0
  claim @main_count * @main.pages + @last.pages == @pages + @blank_pages
  // No page is left out, and no piece is wholly blank.
  claim 0 <= @blank_pages < @last.pages

// This is none if the last fold is too small for the pages that the main pieces leave over.
pub fn divide(pages: PageCount, main: Fold, last: Fold) -> Pieces? {
  claim if result is some(found) {
    found.pages == pages and found.main == main and found.last == last
  }

  claim if last == main { result is not none }

  main_count = (pages - 1) / main.pages
  left_over = pages - main_count * main.pages
  if left_over > last.pages { return none }
  Pieces { pages, main, main_count, last, blank_pages: last.pages - left_over }
}

pub fn Pieces.count(self) -> Int { @main_count + 1 }

pub fn Pieces.leaves(self) -> Int {
  claim 2 * result == @pages + @blank_pages

  (@pages + @blank_pages) / 2
}

// The number of pages in each piece, from the front of the book to the back.
pub fn Pieces.sizes(self) -> List<Int> {
  claim every size in result { size > 0 and size % 4 == 0 }
  claim result.size == @count() and result.sum() == @pages + @blank_pages

  var sizes = List.filled(@main_count, @main.pages)
  sizes.push(@last.pages)
  sizes
}

expect divide(38, :octavo, :quarto)?.sizes() == [16, 16, 8]
expect divide(38, :octavo, :quarto)?.blank_pages == 2
expect divide(38, :octavo, :folio) is none
expect divide(32, :octavo, :octavo)?.sizes() == [16, 16]
expect divide(1, :folio, :folio)?.blank_pages == 3
