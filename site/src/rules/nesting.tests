import ./binding { Binding }
import ./catalog { Stock }
import ./job { Job }
import ./model
import ./samples { sample_quote }
import ./search

fn ends(piece: Nested) -> (Int, Int, Int, Int) {
  (piece.before.first, piece.before.last, piece.after.first, piece.after.last)
}

test "a smaller piece wraps the outside of the last section" {
  sections = nest(sample_quote(Job { pages: 50, binding: :sewn_32 }, :octavo, :folio))
  expect sections.size == 2
  expect sections[0].map(ends) == [(1, 8, 25, 32), (9, 16, 17, 24)]
  expect sections[1].map(ends) == [(33, 34, 51, 52), (35, 42, 43, 50)]
}

fn pages_on(piece: Nested) -> List<Int> {
  var pages = List<Int>()
  for half in [piece.before, piece.after] {
    for page in half.first..=half.last { pages.push(page) }
  }

  pages
}

test "each piece has the model's pages, in every binding and fold, up to three large sections" {
  (binding, has_equal_sections) = (each(Binding.all), each(false, true))
  for pages in 1..=100 {
    job = Job { pages, binding, has_equal_sections }
    for fold in Fold.all {
      :offered(quote) = search.try_fold(job, Stock.bond_puerto.paper, fold) else continue
      expect nest(quote).map(section => section.map(pages_on))
        == model.pages_on_pieces(quote.pieces.sizes(), binding)
    }
  }
}
