import ./binding { Binding }
import ./catalog { Stock }
import ./model { Way, way_of }
import ./paper { SheetsOnHand }
import ./samples { sample_paper }

fn sizes(outcome: Outcome) -> List<Int> {
  if outcome is :offered(quote) { quote.pieces.sizes() } else { [] }
}

test "the last piece shrinks to fit, unless the sections have to be equal" {
  expect sizes(try_fold(Job { pages: 38 }, sample_paper(), :octavo)) == [16, 16, 8]
  equal = Job { pages: 38, has_equal_sections: true }
  expect sizes(try_fold(equal, sample_paper(), :octavo)) == [16, 16, 16]
}

test "the last piece stays whole if a smaller one would open another pack" {
  proof_copy = Job { pages: 20, copies: 1, spoilage: 0 }
  expect sizes(try_fold(proof_copy, sample_paper(pack_size: 1), :octavo)) == [16, 16]
}

test "the cheapest fold is recommended, and at the same price the one with fewest pieces" {
  // Folios take 693 sheets, and pieces of 32 take 990.
  expect recommend(Job {}, sample_paper(pack_size: 100))?.pieces.main == Fold.folio
  expect recommend(Job {}, sample_paper(pack_size: 1000))?.pieces.sizes() == [32, 32, 24]
}

test "the best buy goes by the packs that are left to buy" {
  // Bond Puerto comes in 500s. Folios take 693 sheets, and pieces of 32 take 990.
  (on_hand, sheets, packs) = each((192, 990, 2), (193, 693, 1), (693, 693, 0), (990, 990, 0))
  best = recommend(Job {}, Stock.bond_puerto.paper.with_on_hand(SheetsOnHand(on_hand)))
  expect best?.sheets == sheets and best?.packs == packs
}

test "nothing is recommended for a page that is too large for the sheet" {
  expect recommend(Job { width: 400, height: 300 }, sample_paper()) is none
}

test "at the same price and number of pieces, fewer blank pages beat fewer sheets" {
  (job, paper) = (Job { width: 110, height: 170, pages: 41, copies: 50 }, Stock.ahuesado.paper)
  expect way_with(job, paper, :duodecimo) == Way {
    pieces: [24, 24],
    sections: [24, 24],
    blank_pages: 7,
    sheets: 55,
    packs: 1,
    cost: 38_500,
  }

  expect recommend(job, paper).map(way_of) == Way {
    pieces: [32, 12],
    sections: [32, 12],
    blank_pages: 3,
    sheets: 65,
    packs: 1,
    cost: 38_500,
  }
}

test "with as many blank pages too, the fold that takes fewer sheets wins" {
  // These take 110 sheets as 24 + 24, and 83 as 32 + 16.
  best = recommend(Job { pages: 48, copies: 50 }, Stock.ahuesado.paper)
  expect best?.pieces.sizes() == [32, 16] and best?.sheets == 83
}

test "a book of one piece keeps the fold that was asked for" {
  expect sizes(try_fold(Job { pages: 3 }, sample_paper(), :octavo)) == [16]
}

fn way_with(job: Job, paper: Paper, fold: Fold) -> Way? {
  if try_fold(job, paper, fold) is :offered(quote) { way_of(quote) } else { none }
}

fn expect_as_modeled(job: Job, paper: Paper) {
  expect recommend(job, paper).map(way_of) == model.best_buy(job, paper)
  for fold in Fold.all {
    expect way_with(job, paper, fold) == model.best_in_pieces_of(fold.pages, job, paper)
  }
}

test "any job's best buy and each of its folds are as the model finds" (job: Job, stock: Stock) {
  expect_as_modeled(job, stock.paper)
}

type UsualSide = Int where 90 <= it <= 260

test "so are those of a book of a usual size, on every paper" (
  job: Job,
  width: UsualSide,
  height: UsualSide,
) {
  for stock in Stock.all { expect_as_modeled(Job { ..job, width, height }, stock.paper) }
}

test "so are those on a paper that isn't in the catalog" (job: Job, paper: Paper) {
  expect_as_modeled(job, paper)
  expect_as_modeled(job, paper.with_on_hand(0))
}

test "so are those of a usual run, as the sheets on hand grow to cover every fold" {
  job = Job { binding: each(Binding.as_folded, :sewn_32, :stapled) }
  for sheets in 0..=2400 by 23 {
    for stock in Stock.all {
      expect_as_modeled(job, stock.paper.with_on_hand(SheetsOnHand(sheets)))
    }
  }
}

// Most folds of a short run take one pack, so the ties decide. A single copy, on paper sold by the
// sheet, is where a smaller last piece can cost more.
test "so are those of a short run, at every length up to three large pieces" {
  (width, height) = each((110, 170), (135, 205), (148, 210))
  for pages in 1..=96 {
    job = Job { width, height, pages, copies: 50 }
    for stock in Stock.all { expect_as_modeled(job, stock.paper) }
    expect_as_modeled(Job { ..job, copies: 1 }, sample_paper(pack_size: 1))
  }
}

test "a fold has to divide a sewn section however short the book, but a smaller piece needn't" {
  expect try_fold(
    Job { pages: 3, binding: :sewn_16 },
    sample_paper(),
    each(Fold.sexto, :sextodecimo),
  ) is :unbindable(:does_not_add_up)

  way = way_with(Job { pages: 60, binding: :sewn_32 }, sample_paper(pack_size: 1000), :octavo)
  expect way?.pieces == [16, 16, 16, 12] and way?.sections == [32, 28]
}

test "equal sections fill out a sewn book's only section, but not a stapled book" {
  job = Job { pages: 5, binding: :sewn_32, has_equal_sections: true }
  expect way_with(job, sample_paper(), :quarto) == Way {
    pieces: [8, 8, 8, 8],
    sections: [32],
    blank_pages: 27,
    sheets: 330,
    packs: 4,
    cost: 80_000,
  }

  expect way_with(Job { ..job, binding: :stapled }, sample_paper(), :quarto)?.sections == [8]
  expect way_with(Job { ..job, has_equal_sections: false }, sample_paper(), :quarto)?.sections
    == [8]
}

test "a section that's shown at its limit can be bound, and one that rounds above it can't" {
  // Ten leaves come to 3.04 or 3.05 mm, and to 5.04 or 5.05.
  (binding, caliper, refusal) = each(
    (Binding.sewn_20, 304, BindingRefusal.too_thick_to_sew),
    (Binding.stapled, 504, BindingRefusal.too_thick_to_staple),
  )
  job = Job { pages: 17, binding }
  expect try_fold(job, Paper { ..sample_paper(), caliper }, :folio) is :offered(_)
  expect try_fold(job, Paper { ..sample_paper(), caliper: caliper + 1 }, :folio)
    == :unbindable(refusal)
}

test "a short sewn book is measured by the section that it has" {
  (job, alpaca) = (Job { pages: 20, binding: :sewn_32 }, Stock.alpaca.paper)
  expect sizes(try_fold(job, alpaca, :folio)) == [4, 4, 4, 4, 4]
  expect try_fold(Job { ..job, has_equal_sections: true }, alpaca, :folio)
    is :unbindable(:too_thick_to_sew)
}

test "a fold whose cheapest way is too thick is offered with a dearer one" {
  // Six pieces of 16 share three sheets, but come to 5.3 mm. A piece of 4 needs a fourth sheet.
  job = Job { pages: 84, copies: 1, spoilage: 0 }
  paper = Paper { ..sample_paper(pack_size: 1), caliper: 110 }
  (folded, stapled) =
    (way_with(job, paper, :octavo), way_with(Job { ..job, binding: :stapled }, paper, :octavo))
  expect folded?.blank_pages == 12 and folded?.packs == 3
  expect stapled?.sections == [84] and stapled?.packs == 4
}

test "a book that's short enough to staple is as the model finds, in every binding" {
  (binding, has_equal_sections) = (each(Binding.all), each(false, true))
  for pages in 1..=170 by 3 {
    job = Job { pages, copies: 50, binding, has_equal_sections }
    for stock in Stock.all { expect_as_modeled(job, stock.paper) }
  }
}
