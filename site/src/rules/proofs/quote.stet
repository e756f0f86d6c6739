// The lemmas behind the claims in quote.stet and in the files that use it. Each is only a step.
part of quote

// There's only one way to quote a pair of folds, so a search needs to try each pair just once.
pub proof fn folds_decide_the_figures(quote: Quote) {
  require quote.pieces.last.pages <= quote.pieces.main.pages
  claim every twin: Quote {
    if has_same_folds(quote, twin) { has_same_figures(quote, twin) }
  }

  prove every twin: Quote {
    if has_same_folds(quote, twin) { has_same_figures(quote, twin) }
  } by {
    twins_agree(quote, twin)
  }
}

proof fn twins_agree(quote: Quote, twin: Quote) {
  require quote.pieces.last.pages <= quote.pieces.main.pages and has_same_folds(quote, twin)
  claim has_same_figures(quote, twin)

  prove quote.pieces == twin.pieces

  cuts_agree(quote.main, twin.main, quote.job, quote.paper)
  if quote.last is some(ours) and twin.last is some(theirs) {
    cuts_agree(ours, theirs, quote.job, quote.paper)
  }
}

proof fn cuts_agree(cut: Cut, twin: Cut, job: Job, paper: Paper) {
  require is_just_enough(cut, job, paper) and is_just_enough(twin, job, paper)
  require cut.layout.fold == twin.layout.fold and cut.per_book == twin.per_book
  claim cut.sheets == twin.sheets

  prove cut.layout.columns == twin.layout.columns and cut.layout.rows == twin.layout.rows
}

spec fn has_same_folds(quote: Quote, twin: Quote) -> Bool {
  quote.job == twin.job
    and quote.paper == twin.paper
    and quote.pieces.main == twin.pieces.main
    and quote.pieces.last == twin.pieces.last
}

spec fn has_same_figures(quote: Quote, twin: Quote) -> Bool {
  quote.pieces == twin.pieces and quote.sheets == twin.sheets and quote.packs == twin.packs
}

// With more sheets on hand, the same pieces can still be made, and from no more packs.
pub proof fn the_same_folds_need_no_more_packs(quote: Quote, more: SheetsOnHand) {
  require more >= quote.paper.on_hand
  claim any twin: Quote { is_restocked(twin, quote, more) }

  packs = max(0, quote.sheets - more).ceil_div(quote.paper.pack_size)
  prove is_restocked(Quote { ..quote, paper: quote.paper.with_on_hand(more), packs }, quote, more)
}

spec fn is_restocked(twin: Quote, quote: Quote, more: SheetsOnHand) -> Bool {
  twin.job == quote.job
    and twin.paper == quote.paper.with_on_hand(more)
    and twin.pieces == quote.pieces
    and twin.packs <= quote.packs
}

proof fn no_sheet_is_spare(cut: Cut, quote: Quote, books: Int, sheets: Int) {
  require is_just_enough(cut, quote.job, quote.paper) and covers_spoilage(quote.job, books)
  require cut.per_book >= 0 and sheets * cut.layout.pieces_per_sheet() >= books * cut.per_book
  claim sheets >= cut.sheets
}
