fn stocks(filter: Filter, order: Order = :cheapest) -> List<Stock> {
  browse(books_for(Job {}, Map(), Map()), filter, order).map(book => book.stock)
}

test "a book has to pass every part of the filter" {
  expect stocks(Filter {}).size == Stock.all.size
  expect stocks(Filter { shades: [:gray] }) == [:roneo, :neblina, :camanchaca]
  expect stocks(Filter { shades: [:gray, :cream], least_opacity: 96 })
    == [:neblina, :camanchaca, :ulmo]
}

test "a spine that is shown at the limit is within it" {
  // Neblina's 42 leaves come to 5.292 mm, which is shown as 5.3.
  expect stocks(Filter { thinnest: 53, thickest: 53 }) == [:neblina]
}

test "books that tie are ordered by cost" {
  expect stocks(Filter { least_opacity: 98 }, order: :most_opaque)
    == [:alpaca, :camanchaca, :opalina, :trapo]
}

test "a chosen fold gives way when the job rules it out" {
  expect book_on(:ahuesado, Job {}, :octavo)?.quote.pieces.main == Fold.octavo
  small_press = book_on(:ahuesado, Job { press: :digital }, :octavo)
  expect small_press?.quote.pieces.main == Fold.folio
    and small_press?.differs_from_best_buy == false
}

test "a chosen fold isn't marked while it is the best buy anyway" {
  expect book_on(:ahuesado, Job {}, :sextodecimo)?.differs_from_best_buy == true
  expect book_on(:ahuesado, Job { copies: 50 }, :sextodecimo)?.differs_from_best_buy == false
}

test "a paper with none on hand has the same book, whatever there is of the others" (
  job: Job,
  folds: Map<Stock, Fold>,
  on_hand: Map<Stock, SheetsOnHand>,
) {
  expect books_for(job, folds, on_hand).filter(book => not on_hand.has(book.stock))
    == books_for(job, folds, Map()).filter(book => not on_hand.has(book.stock))
}

test "a chosen fold is marked once the sheets on hand make another the best buy" {
  expect book_on(:bond_puerto, Job {}, :sextodecimo, on_hand: 192)?.differs_from_best_buy == false
  expect book_on(:bond_puerto, Job {}, :sextodecimo, on_hand: 193)?.differs_from_best_buy == true
}
