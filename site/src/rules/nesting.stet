// Which of the book's pages are printed on each piece. Blank pages are numbered too.
import ./layout { Fold }
import ./quote { Quote }

part proofs/nesting

pub data PageRange { first: Int, last: Int }

// A piece in its section, with the pages that it has before the section's middle and after it.
pub data Nested { fold: Fold, before: PageRange, after: PageRange }

// The sections from the front of the book to the back, each with its pieces from the outside in.
pub fn nest(quote: Quote) -> List<List<Nested>> {
  claim never panics

  // Whoever nests and gathers by this list gets every page once, in order.
  claim result.flat_map(section => read_through(section))
    == range_list(1, quote.job.pages + quote.pieces.blank_pages + 1)
  claim result.map(section => section.sum(piece => piece.fold.pages)) == quote.sections()
  claim every section in result {
    every piece in section { is_halved(piece) }
  }

  // It takes every piece that the sheets are cut for, and no other.
  claim every fold: Fold { pieces_with(fold, result) == cut_for_each_book(quote, fold) }

  // A smaller piece can't tear out, since it wraps the last section.
  claim result.last()?.first()?.fold == quote.pieces.last

  (main, last, sizes) = (quote.pieces.main, quote.pieces.last, quote.sections())
  proof pieces_add_up_to_their_sections(quote)

  var sections = List<List<Nested>>(), done = 0
  for position, size in sizes[..sizes.size - 1] {
    // The sections so far give the first pages in order.
    invariant done == sizes[..position].sum() and done == position * sizes[0] and 0 <= done <= 816
    invariant sections.flat_map(section => read_through(section)) == range_list(1, done + 1)
    invariant sections.map(section => section.sum(piece => piece.fold.pages)) == sizes[..position]
    invariant every section in sections {
      every piece in section { is_halved(piece) }
    }

    // All their pieces have the main fold.
    invariant pieces_with(main, sections) * main.pages == done
    invariant every fold: Fold { fold == main or pieces_with(fold, sections) == 0 }

    sections.push(nest_section(done, main, main, size / main.pages - 1))
    done += size
  }

  left_over = quote.pieces.main_count - done / main.pages
  prove pieces_with(main, sections) + left_over == quote.pieces.main_count
  prove last.pages + left_over * main.pages == sizes[sizes.size - 1]
  sections.push(nest_section(done, last, main, left_over))
  sections
}

// A section that follows `done` pages. From its middle outward, each piece wraps those before it.
fn nest_section(done: Int, outer: Fold, inner: Fold, inner_count: Int) -> List<Nested> {
  spec size = outer.pages + inner_count * inner.pages

  // The longest book is 800 pages sewn in equal 24s.
  proved require done >= 0 and inner_count >= 0 and done + size <= 816
  claim never panics
  claim read_through(result) == range_list(done + 1, done + size + 1)
  claim result.sum(piece => piece.fold.pages) == size
  claim every piece in result { is_halved(piece) }
  claim result.first()?.fold == outer
  claim every fold: Fold {
    result.count(piece => piece.fold == fold) == how_many(fold, outer, inner, inner_count)
  }

  middle = done + (outer.pages + inner_count * inner.pages) / 2
  var section = List<Nested>(), reach = 0
  for inside in 0..=inner_count {
    // The pieces so far give the pages on each side of the middle, in order.
    invariant read_through(section) == range_list(middle - reach + 1, middle + reach + 1)
    invariant section.sum(piece => piece.fold.pages) == 2 * reach

    // They're all inner ones, until the outer one closes the section.
    invariant if inside <= inner_count {
      2 * reach == inside * inner.pages and every fold: Fold {
        section.count(piece => piece.fold == fold) == if fold == inner { inside } else { 0 }
      }
    } else {
      2 * reach == size and section.first()?.fold == outer and every fold: Fold {
        section.count(piece => piece.fold == fold) == how_many(fold, outer, inner, inner_count)
      }
    }

    fold = if inside == inner_count { outer } else { inner }
    half = fold.pages / 2
    before = PageRange { first: middle - reach - half + 1, last: middle - reach }
    after = PageRange { first: middle + reach + 1, last: middle + reach + half }
    proof wrapping_keeps_the_order(Nested { fold, before, after }, section)
    section.insert(0, Nested { fold, before, after })
    reach += half
  }

  section
}

// The pages that a reader turns, from the front of a section to its back.
spec fn read_through(section: [Nested]) -> List<Int> {
  outer = section.first() else return []
  numbers(outer.before) + read_through(section[1..]) + numbers(outer.after)
}

spec fn numbers(pages: PageRange) -> List<Int> { range_list(pages.first, pages.last + 1) }

spec fn is_halved(piece: Nested) -> Bool {
  2 * numbers(piece.before).size == piece.fold.pages
    and 2 * numbers(piece.after).size == piece.fold.pages
}

spec fn cut_for_each_book(quote: Quote, fold: Fold) -> Int {
  quote.cuts().sum(cut => if cut.layout.fold == fold { cut.per_book } else { 0 })
}

spec fn pieces_with(fold: Fold, sections: [List<Nested>]) -> Int {
  sections.sum(section => section.count(piece => piece.fold == fold))
}

// Of one outer piece and some inner ones, this many have the fold.
spec fn how_many(fold: Fold, outer: Fold, inner: Fold, inner_count: Int) -> Int {
  (if fold == outer { 1 } else { 0 }) + (if fold == inner { inner_count } else { 0 })
}
