// The lemmas behind the claims in measures.stet.
part of measures

// This is why no share of the paper is negative.
proof fn books_take_no_more_than_was_cut(quote: Quote) {
  claim paper_in(quote, quote.job.copies_to_print()) <= paper_cut(quote)

  spec books = quote.job.copies_to_print()
  spec leaves = bound_pages(quote) / 2
  leaves_fit_their_sheets(quote.main)
  if quote.last is some(last) {
    leaves_fit_their_sheets(last)
    prove leaves == quote.main.per_book * leaves_in(quote.main.layout) + leaves_in(last.layout)
    prove paper_in(quote, books) == paper_in_leaves(quote.main) + paper_in_leaves(last)
  } else {
    prove leaves == quote.main.per_book * leaves_in(quote.main.layout)
    prove paper_in(quote, books) == paper_in_leaves(quote.main)
  }
}

spec fn leaves_in(layout: Layout) -> Int { 2 * layout.fold.across * layout.fold.along }

spec fn paper_in_leaves(cut: Cut) -> Int {
  cut.pieces * leaves_in(cut.layout) * cut.layout.job.width * cut.layout.job.height
}

proof fn leaves_fit_their_sheets(cut: Cut) {
  require 0 <= cut.pieces <= cut.sheets * cut.layout.pieces_per_sheet()
  claim paper_in_leaves(cut) <= cut.sheets * cut.layout.sheet.width * cut.layout.sheet.height

  Layout { job, sheet, piece, columns, rows, .. } = cut.layout
  leaves_area = leaves_in(cut.layout) * job.width * job.height
  products_in_order(
    cut.pieces,
    cut.sheets * columns * rows,
    leaves_area,
    piece.width * piece.height,
  )
  products_in_order(columns * piece.width, sheet.width, rows * piece.height, sheet.height)
}

proof fn products_in_order(narrow: Int, wide: Int, short: Int, tall: Int) {
  require 0 <= narrow <= wide and 0 <= short <= tall
  claim narrow * short <= wide * tall
}

spec fn sheets_to_cut(cut: Cut, books: Int) -> Int {
  (cut.per_book * books).ceil_div(cut.layout.pieces_per_sheet())
}

spec fn sheets_needed(quote: Quote, books: Int) -> Int {
  for_last = if quote.last is some(last) { sheets_to_cut(last, books) } else { 0 }
  sheets_to_cut(quote.main, books) + for_last
}

// Sheets are enough just when there are as many as the cuts need between them.
proof fn each_cut_needs_its_own_sheets(quote: Quote, books: Int, sheets: Int) {
  require books >= 0
  claim are_enough(sheets, quote, books) == (sheets_needed(quote, books) <= sheets)

  if sheets_needed(quote, books) <= sheets {
    for_main = sheets_to_cut(quote.main, books)
    sharing_works(quote, books, for_main, sheets - for_main)
  } else {
    // With too few, any share leaves one of the cuts short.
    prove every share in 0..=sheets { not can_make(quote, books, share, sheets - share) } by {
      sharing_works(quote, books, share, sheets - share)
    }
  }
}

proof fn sharing_works(quote: Quote, books: Int, for_main: Int, for_last: Int) {
  claim can_make(quote, books, for_main, for_last) == match quote.last {
    some(last) =>
      for_main >= sheets_to_cut(quote.main, books) and for_last >= sheets_to_cut(last, books)
    none => for_main + for_last >= sheets_to_cut(quote.main, books)
  }

  if quote.last is some(last) {
    rounding_up_is_enough(quote.main, books, for_main)
    rounding_up_is_enough(last, books, for_last)
  }
}

proof fn rounding_up_is_enough(cut: Cut, books: Int, sheets: Int) {
  claim (sheets * cut.layout.pieces_per_sheet() >= cut.per_book * books)
    == (sheets >= sheets_to_cut(cut, books))
}
