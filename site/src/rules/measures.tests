import ./catalog { Stock }
import ./paper { SheetsOnHand }
import ./samples { sample_quote }
import ./search

test "blank pages add to the spine and the weight" {
  // These have 42 and 48 leaves, each 0.1 mm thick and of 2.214 g.
  (tight, padded) = (sample_quote(Job {}, :octavo, :folio), sample_quote(Job {}, :octavo, :octavo))
  expect (spine(tight), book_grams(tight)) == (42, 93)
  expect (spine(padded), book_grams(padded)) == (48, 106)
}

test "the creep goes by the largest section that the book has" {
  expect creep(sample_quote(Job { binding: :sewn_32 }, :octavo, :folio)) == 7
  expect creep(sample_quote(Job { pages: 9, binding: :sewn_32 }, :folio, :folio)) == 2
  expect creep(sample_quote(Job { pages: 4, binding: :stapled }, :folio, :folio)) == 0
  expect creep(sample_quote(Job { binding: :stapled }, :octavo, :octavo)) == 23
}

test "waste is all the cut paper that isn't in a finished book" {
  // 858 sheets are 726.7 m², of which 300 books take 348.7 and 30 spoiled ones take 34.9.
  found = sample_quote(Job {}, :octavo, :folio)
  expect usage(found) == Usage { books: 48, spoilage: 5, offcuts: 47 }
  expect (waste(found), cost_per_copy(found)) == (52, 600)
}

test "the books never hold more paper than was cut" (job: Job, stock: Stock) {
  found = search.recommend(job, stock.paper) else return
  shares = usage(found)
  expect shares.books >= 0 and shares.spoilage >= 0 and shares.offcuts >= 0
}

fn run_of(copies: Copies, on_hand: SheetsOnHand) -> Quote {
  sample_quote(Job { copies }, :octavo, :folio, on_hand: on_hand)
}

test "with or without sheets on hand, the longest run takes the same packs, and one more copy another" (
  copies: Copies,
  sheets: SheetsOnHand,
) {
  for on_hand in [SheetsOnHand(0), sheets] {
    found = run_of(copies, on_hand)
    most = most_copies(found)
    expect run_of(most, on_hand).packs == found.packs
    one_more = Copies.of(most + 1) else continue
    expect run_of(one_more, on_hand).packs > found.packs
  }
}

test "sheets on hand lower the cost of a copy, but are wasted like any others" {
  found = sample_quote(Job {}, :octavo, :folio, on_hand: 500)
  expect (waste(found), cost_per_copy(found)) == (52, 267)
}
