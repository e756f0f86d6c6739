import ./paper { SheetsOnHand }
import ./samples { sample_quote }

test "a smaller last piece is cut from sheets of its own" {
  // 330 copies of five pieces at two to a sheet, and of one piece at ten to a sheet.
  found = sample_quote(Job {}, :octavo, :folio)
  expect found.cuts().map(cut => (cut.pieces, cut.sheets)) == [(1650, 825), (330, 33)]
  expect (found.sheets, found.packs, found.spare_sheets(), found.cost()) == (858, 9, 42, 180_000)
}

test "pieces with the same fold share their sheets" {
  found = sample_quote(Job { pages: 32, copies: 1, spoilage: 0 }, :quarto, :quarto)
  expect (found.sheets, found.packs, found.cuts().size) == (1, 1, 1)
}

test "a run that empties its last pack needs no other, until one more copy is wanted" {
  exact = Job { pages: 32, copies: 200, spoilage: 0 }
  expect sample_quote(exact, :octavo, :octavo).packs == 2
  expect sample_quote(Job { ..exact, copies: 201 }, :octavo, :octavo).packs == 3
  expect sample_quote(Job { ..exact, spoilage: 1 }, :octavo, :octavo).packs == 3
}

test "the sheets on hand are used first, and whole packs are bought for the rest" {
  (on_hand, packs, spare) = each((57, 9, 99), (58, 8, 0), (857, 1, 99), (858, 0, 0), (1000, 0, 142))
  found = sample_quote(Job {}, :octavo, :folio, on_hand: SheetsOnHand(on_hand))
  expect (found.sheets, found.packs, found.spare_sheets()) == (858, packs, spare)
  expect found.cost() == packs * 20_000 and found.has_nothing_to_buy() == (packs == 0)
}
