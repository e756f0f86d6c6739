// The finished book's thickness and weight, and how much paper is lost in making it.
import ./job { Copies, Job }
import ./quote { Quote }

fn divide_rounding(amount: Int, divisor: Int) -> Int { (2 * amount + divisor) / (2 * divisor) }

// In tenths of a millimeter, without a cover. Filters use this rounded figure too, so that they
// agree with what the page shows.
pub fn spine(quote: Quote) -> Int {
  divide_rounding(quote.sections.leaves() * quote.paper.caliper, 100)
}

// The area of one book's leaves, in square millimeters.
fn book_area(quote: Quote) -> Int { quote.sections.leaves() * quote.job.width * quote.job.height }

pub fn book_grams(quote: Quote) -> Int {
  divide_rounding(book_area(quote) * quote.paper.grams, 1_000_000)
}

pub fn cost_per_copy(quote: Quote) -> Int { divide_rounding(quote.cost(), quote.job.copies) }

// Where the sheets that are cut end up, as percentages of their area. Spare sheets aren't counted,
// since they go back on the shelf.
pub data Usage { books: Int, spoilage: Int, offcuts: Int }

pub fn usage(quote: Quote) -> Usage {
  claim result.books + result.spoilage + result.offcuts == 100

  cut_area = quote.sheets * quote.paper.sheet.width * quote.paper.sheet.height
  books = divide_rounding(100 * quote.job.copies * book_area(quote), cut_area)
  printed = divide_rounding(100 * quote.job.copies_to_print() * book_area(quote), cut_area)
  Usage { books, spoilage: printed - books, offcuts: 100 - printed }
}

pub fn waste(quote: Quote) -> Int { 100 - usage(quote).books }

// The longest run, up to the largest that can be entered, that the same packs and folds cover.
pub fn most_copies(quote: Quote) -> Copies {
  var copies = quote.job.copies
  while Copies.of(copies + 1) is some(more) and sheets_for(quote, more) <= quote.sheets_bought() {
    copies = more
  }

  copies
}

fn sheets_for(quote: Quote, copies: Copies) -> Int {
  printed = Job { ..quote.job, copies }.copies_to_print()
  quote.cuts().sum(cut => (cut.sections * printed).ceil_div(cut.layout.pieces_per_sheet()))
}
