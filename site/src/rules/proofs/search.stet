// The lemmas behind the claims in search.stet and in the files that use it. Each is only a step.
part of search

spec fn is_no_dearer(best: Quote?, outcome: Outcome) -> Bool {
  match outcome {
    :offered(other) => best is some(quote) and quote.packs <= other.packs
    :refused(_) | :unbindable(_) => true
  }
}

proof fn folios_fill_their_sheets(quote: Quote) {
  require quote.pieces.main == :folio and quote.pieces.last == :folio
  claim quote.packs == fewest_packs(quote.job, quote.paper)

  Layout { job, sheet, piece, columns, rows, .. } = quote.main.layout
  prove columns == (sheet.width - 2 * job.sheet_margin) / piece.width
  prove rows == (sheet.height - 2 * job.sheet_margin) / piece.height
  prove quote.main.layout.pieces_per_sheet() == spreads_on(quote.paper, quote.job)
  prove quote.main.per_book == quote.job.pages_to_hold().ceil_div(4)
  prove quote.sheets == quote.main.pieces.ceil_div(quote.main.layout.pieces_per_sheet())
  prove quote.packs == max(0, quote.sheets - quote.paper.on_hand).ceil_div(quote.paper.pack_size)
}

// Folios fit wherever another fold does, add up to any section, and make the thinnest book.
proof fn folios_are_usable_if_any_fold_is(job: Job, paper: Paper) {
  claim every fold in Fold.all {
    if is_usable(job, paper, fold) { is_usable(job, paper, :folio) }
  }

  prove every main: Fold {
    every last: Fold {
      if is_a_way(job, paper, main, last) { is_a_way(job, paper, :folio, :folio) }
    }
  }
}

pub proof fn sheets_on_hand_change_no_refusal(job: Job, paper: Paper, sheets: SheetsOnHand) {
  claim every fold: Fold {
    is_usable(job, paper.with_on_hand(sheets), fold) == is_usable(job, paper, fold)
  }
}
