// Which of the book's pages are printed on each piece. Blank pages are numbered too.
import ./layout { Fold }
import ./quote { Quote }

pub data PageRange { first: Int, last: Int }

// A piece in its section, with the pages that it has before the section's middle and after it.
pub data Nested { fold: Fold, before: PageRange, after: PageRange }

// The sections from the front of the book to the back, each with its pieces from the outside in.
pub fn nest(quote: Quote) -> List<List<Nested>> {
  claim never panics

  // Whoever nests and gathers by this list gets every page once, in order.
  claim result.flat_map(section => read_through(section))
    == range_list(1, quote.job.pages + quote.pieces.blank_pages + 1)
  claim result.map(section => section.sum(piece => piece.fold.pages)) == quote.sections()
  claim every section in result {
    every piece in section { is_halved(piece) }
  }

  // It takes every piece that the sheets are cut for, and no other.
  claim every fold: Fold {
    result.sum(section => section.count(piece => piece.fold == fold))
      == cut_for_each_book(quote, fold)
  }

  // A smaller piece can't tear out, since it wraps the last section.
  claim result.last()?.first()?.fold == quote.pieces.last

  (pieces, sizes) = (quote.pieces, quote.sections())
  var sections = List<List<Nested>>(), done = 0
  for position, size in sizes {
    outer = if position == sizes.size - 1 { pieces.last } else { pieces.main }
    sections.push(fill(PageRange { first: done + 1, last: done + size }, outer, pieces.main))
    done += size
  }

  sections
}

// The outer piece takes both ends of the pages, and inner ones take what lies between.
fn fill(pages: PageRange, outer: Fold, inner: Fold) -> List<Nested> {
  half = outer.pages / 2
  inside = PageRange { first: pages.first + half, last: pages.last - half }
  piece = Nested {
    fold: outer,
    before: PageRange { first: pages.first, last: inside.first - 1 },
    after: PageRange { first: inside.last + 1, last: pages.last },
  }

  if inside.first > inside.last { [piece] } else { [piece] + fill(inside, inner, inner) }
}

// The pages that a reader turns, from the front of a section to its back.
spec fn read_through(section: [Nested]) -> List<Int> {
  outer = section.first() else return []
  numbers(outer.before) + read_through(section[1..]) + numbers(outer.after)
}

spec fn numbers(pages: PageRange) -> List<Int> { range_list(pages.first, pages.last + 1) }

spec fn is_halved(piece: Nested) -> Bool {
  2 * numbers(piece.before).size == piece.fold.pages
    and 2 * numbers(piece.after).size == piece.fold.pages
}

spec fn cut_for_each_book(quote: Quote, fold: Fold) -> Int {
  quote.cuts().sum(cut => if cut.layout.fold == fold { cut.per_book } else { 0 })
}
