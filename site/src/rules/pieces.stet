// How a book's pages are divided among its folded pieces.
import ./job { Job, PageCount }
import ./layout { Fold }

// A run of pieces with the main fold, and then the last one, which may be smaller.
pub type Pieces {
  pub readonly pages: PageCount,
  // This counts any blank pages that fill out a section.
  pub readonly pages_to_hold: Int,
  pub readonly main: Fold,
  pub readonly main_count: Int,
  pub readonly last: Fold,
  pub readonly blank_pages: Int,
}
  claim @main_count >= 0
  claim @last == @main or (@last.pages < @main.pages and @main_count > 0)
  claim @main_count * @main.pages + @last.pages == @pages + @blank_pages
  // No page is left out, and a piece is only added if it's needed to hold them.
  claim @pages <= @pages_to_hold < @pages + 32
  claim @pages_to_hold <= @pages + @blank_pages < @pages_to_hold + @last.pages

// A last fold that differs has to be smaller, follow another piece and hold what's left over.
pub fn divide(job: Job, main: Fold, last: Fold) -> Pieces? {
  claim if result is some(found) {
    found.pages == job.pages
      and found.pages_to_hold == job.pages_to_hold()
      and found.main == main
      and found.last == last
  }

  claim if last == main { result is not none }

  (pages, pages_to_hold) = (job.pages, job.pages_to_hold())
  main_count = (pages_to_hold - 1) / main.pages
  if last != main and (last.pages > main.pages or main_count == 0) { return none }
  held = main_count * main.pages + last.pages
  if held < pages_to_hold { return none }
  Pieces { pages, pages_to_hold, main, main_count, last, blank_pages: held - pages }
}

pub fn Pieces.count(self) -> Int { @main_count + 1 }

pub fn Pieces.leaves(self) -> Int {
  claim 2 * result == @pages + @blank_pages

  (@pages + @blank_pages) / 2
}

// The number of pages in each piece, with any smaller one last.
pub fn Pieces.sizes(self) -> List<Int> {
  claim every size in result { size > 0 and size % 4 == 0 }
  claim result.size == @count() and result.sum() == @pages + @blank_pages

  var sizes = List.filled(@main_count, @main.pages)
  sizes.push(@last.pages)
  sizes
}

expect divide(Job { pages: 38 }, :octavo, :quarto)?.sizes() == [16, 16, 8]
expect divide(Job { pages: 38 }, :octavo, :quarto)?.blank_pages == 2
expect divide(Job { pages: 38 }, :octavo, :folio) is none
expect divide(Job { pages: 32 }, :octavo, :octavo)?.sizes() == [16, 16]
expect divide(Job { pages: 1 }, :folio, :folio)?.blank_pages == 3
