// The finished book's thickness and weight, and how much paper is lost in making it.
import ./job { Copies, Job }
import ./layout { Layout }
import ./quote { Cut, Quote, can_make, the_paper_never_runs_out }
import ./sections { largest_section }

part proofs/measures

fn divide_rounding(amount: Int, divisor: Int) -> Int { (2 * amount + divisor) / (2 * divisor) }

// The figure is the whole number nearest to `amount / divisor`, and a half goes up.
spec fn is_nearest(figure: Int, amount: Int, divisor: Int) -> Bool {
  -divisor < 2 * (figure * divisor - amount) <= divisor
}

// In tenths of a millimeter, without a cover. Filters use this rounded figure too, so that they
// agree with what the page shows.
pub fn spine(quote: Quote) -> Int {
  claim never panics

  // There are two pages to a leaf, and 100 microns to a tenth.
  claim is_nearest(result, bound_pages(quote) * quote.paper.caliper, 2 * 100)

  quote.paper.thickness(quote.pieces.leaves())
}

// How much narrower the middle pages of the largest section come out, in tenths of a millimeter.
pub fn creep(quote: Quote) -> Int {
  claim never panics

  // It's a leaf for every four pages after the first four.
  claim quote.sections().max() is some(pages)
    and is_nearest(result, (pages - 4) * quote.paper.caliper, 4 * 100)

  quote.paper.thickness(largest_section(quote.pieces, quote.job.binding) / 4 - 1)
}

// The area of one book's leaves, in square millimeters.
fn book_area(quote: Quote) -> Int { quote.pieces.leaves() * quote.job.width * quote.job.height }

pub fn book_grams(quote: Quote) -> Int {
  claim never panics
  claim is_nearest(result, paper_in(quote, 1) * quote.paper.grams, 1000 * 1000)

  divide_rounding(book_area(quote) * quote.paper.grams, 1_000_000)
}

pub fn cost_per_copy(quote: Quote) -> Int {
  claim never panics
  claim is_nearest(result, quote.packs * quote.paper.pack_price, quote.job.copies)

  divide_rounding(quote.cost(), quote.job.copies)
}

// Where the sheets that are cut end up, as percentages of their area. Spare sheets aren't counted,
// since they go back on the shelf.
pub data Usage { books: Int, spoilage: Int, offcuts: Int }

pub fn usage(quote: Quote) -> Usage {
  claim never panics
  claim result.books + result.spoilage + result.offcuts == 100
  claim is_share(result.books, quote, quote.job.copies)
  claim is_share(result.books + result.spoilage, quote, quote.job.copies_to_print())
  claim result.books >= 0 and result.spoilage >= 0 and result.offcuts >= 0

  proof books_take_no_more_than_was_cut(quote)
  cut_area = quote.sheets * quote.paper.sheet.width * quote.paper.sheet.height
  books = divide_rounding(100 * quote.job.copies * book_area(quote), cut_area)
  printed = divide_rounding(100 * quote.job.copies_to_print() * book_area(quote), cut_area)
  Usage { books, spoilage: printed - books, offcuts: 100 - printed }
}

pub fn waste(quote: Quote) -> Int {
  claim never panics
  claim is_share(100 - result, quote, quote.job.copies)
  claim 0 <= result <= 100

  100 - usage(quote).books
}

// The longest run, up to the largest that can be entered, that the same packs and folds cover,
// along with the sheets on hand.
pub fn most_copies(quote: Quote) -> Copies {
  claim never panics
  claim result >= quote.job.copies and packs_cover(quote, result)
  claim if Copies.of(result + 1) is some(more) { not packs_cover(quote, more) }

  proof the_paper_never_runs_out(quote)
  var copies = quote.job.copies
  while Copies.of(copies + 1) is some(more)
      and sheets_for(quote, more) <= quote.sheets_available() {
    // The run only grows to a length that has been checked.
    invariant packs_cover(quote, copies)

    copies = more
  }

  copies
}

fn sheets_for(quote: Quote, copies: Copies) -> Int {
  // This is a step toward the claims of `most_copies`.
  claim (result <= quote.sheets_available()) == packs_cover(quote, copies)

  printed = Job { ..quote.job, copies }.copies_to_print()
  proof each_cut_needs_its_own_sheets(quote, printed, quote.sheets_available())
  for_last = if quote.last is some(last) { sheets_for_cut(last, printed) } else { 0 }
  sheets_for_cut(quote.main, printed) + for_last
}

fn sheets_for_cut(cut: Cut, printed: Int) -> Int {
  (cut.per_book * printed).ceil_div(cut.layout.pieces_per_sheet())
}

// What the claims above are measured by. None of it calls the code that it checks.

spec fn bound_pages(quote: Quote) -> Int { quote.job.pages + quote.pieces.blank_pages }

// In square millimeters.
spec fn paper_in(quote: Quote, books: Int) -> Int {
  books * (bound_pages(quote) / 2) * quote.job.width * quote.job.height
}

spec fn paper_cut(quote: Quote) -> Int {
  quote.sheets * quote.paper.sheet.width * quote.paper.sheet.height
}

// That many books hold this percentage of the sheets that are cut.
spec fn is_share(percent: Int, quote: Quote, books: Int) -> Bool {
  is_nearest(percent, 100 * paper_in(quote, books), paper_cut(quote))
}

spec fn packs_cover(quote: Quote, copies: Copies) -> Bool {
  books = Job { ..quote.job, copies }.copies_to_print()
  are_enough(quote.paper.on_hand + quote.packs * quote.paper.pack_size, quote, books)
}

// There's some way to share the sheets between the quote's cuts that gives that many books.
spec fn are_enough(sheets: Int, quote: Quote, books: Int) -> Bool {
  opaque
  any for_main in 0..=sheets { can_make(quote, books, for_main, sheets - for_main) }
}
