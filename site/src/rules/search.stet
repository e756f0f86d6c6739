// Tries every fold on a paper, and picks the one to recommend.
import ./job { Job }
import ./layout { Fold, Layout, Refusal, is_reason, is_workable, lay_out }
import ./paper { Paper }
import ./quote { Quote, folds_decide_the_figures, quote_for }

// Why pieces that can be cut, printed and folded still can't be bound.
pub type BindingRefusal = does_not_add_up

pub type Outcome = offered(Quote) | refused(Refusal) | unbindable(BindingRefusal)

// A lower rank is better. Money comes first, and then the work of folding and sewing.
fn rank(quote: Quote) -> (Int, Int, Int, Int) {
  (quote.packs, quote.pieces.count(), quote.pieces.blank_pages, quote.sheets)
}

// The best way to make the book with this fold for all of its pieces, or all but the last.
pub fn try_fold(job: Job, paper: Paper, fold: Fold) -> Outcome {
  claim never panics
  claim (result is :offered(_)) == is_workable(job, paper, fold)
  claim if result is :offered(quote) { is_for(quote, job, paper) and quote.pieces.main == fold }
  claim if result is :offered(quote) { is_best_for_its_fold(quote) }
  claim if result is :refused(refusal) { is_reason(refusal, job, paper, fold) }

  main = lay_out(job, paper, fold) catch refusal { return :refused(refusal) }
  if not job.binding.adds_up_from(fold.pages) { return :unbindable(:does_not_add_up) }
  var best = quote_for(paper, main, main) else panic("a fold always holds what it leaves over")
  proof folds_decide_the_figures(best)
  if job.has_equal_sections or best.pieces.count() == 1 { return :offered(best) }

  for tried, smaller in Fold.all {
    // Only the last piece changes as the best quote is replaced.
    invariant is_for(best, job, paper) and best.pieces.main == fold

    // No last piece that has been tried would do better.
    invariant every rival: Quote {
      last = rival.pieces.last
      was_tried = last == fold or Fold.all[..tried].has(last)
      if is_for(rival, job, paper) and rival.pieces.main == fold and was_tried {
        is_no_worse(best, rival)
      }
    }

    if smaller.pages >= fold.pages { continue }
    last = lay_out(job, paper, smaller) catch _ { continue }
    other = quote_for(paper, main, last) else continue
    proof folds_decide_the_figures(other)
    if rank(other) < rank(best) { best = other }
  }

  :offered(best)
}

// The quote is for this job and paper, and the workshop can make all of its pieces. A last
// piece that differs is smaller, and comes after at least one of the others.
pub spec fn is_for(quote: Quote, job: Job, paper: Paper) -> Bool {
  (main, last) = (quote.pieces.main, quote.pieces.last)
  may_shrink = not job.has_equal_sections and job.pages > main.pages
  quote.job == job
    and quote.paper == paper
    and is_workable(job, paper, main)
    and is_workable(job, paper, last)
    and (last == main or (may_shrink and last.pages < main.pages))
}

// This is none only if no fold works on the paper.
pub fn recommend(job: Job, paper: Paper) -> Quote? {
  claim never panics
  claim (result is none) == every fold in Fold.all { not is_workable(job, paper, fold) }
  claim if result is some(quote) { is_for(quote, job, paper) }
  claim if result is some(quote) { is_best_buy(quote) }
  claim if result is some(quote) { quote.packs <= fewest_packs(job, paper) }
  claim every fold in Fold.all { is_no_dearer(result, try_fold(job, paper, fold)) }

  var best: Quote? = none
  for tried, fold in Fold.all {
    // The best so far is one that `try_fold` offered.
    invariant if best is some(quote) { is_for(quote, job, paper) }

    // The best so far is no dearer than any fold that has been tried.
    invariant every earlier in Fold.all[..tried] {
      is_no_dearer(best, try_fold(job, paper, earlier))
    }

    // Nor does any way of using those folds beat it on a tie.
    invariant every rival: Quote {
      if is_for(rival, job, paper) and Fold.all[..tried].has(rival.pieces.main) {
        best is some(quote) and is_no_worse(quote, rival)
      }
    }

    :offered(other) = try_fold(job, paper, fold) else continue
    if best is some(quote) and rank(quote) <= rank(other) { continue }
    best = other
  }

  // The best buy is no dearer than folios, which leave no room for another spread.
  proof {
    if try_fold(job, paper, :folio) is :offered(folios) { folios_fill_their_sheets(folios) }
  }

  best
}

spec fn is_no_dearer(best: Quote?, outcome: Outcome) -> Bool {
  match outcome {
    :offered(other) => best is some(quote) and quote.packs <= other.packs
    :refused(_) | :unbindable(_) => true
  }
}

// A rival is any quote that the rules allow, whether or not the search ever makes it.
pub spec fn is_best_buy(quote: Quote) -> Bool {
  every rival: Quote {
    if is_for(rival, quote.job, quote.paper) { is_no_worse(quote, rival) }
  }
}

pub spec fn is_best_for_its_fold(quote: Quote) -> Bool {
  every rival: Quote {
    if is_for(rival, quote.job, quote.paper) and rival.pieces.main == quote.pieces.main {
      is_no_worse(quote, rival)
    }
  }
}

// The order that README.md promises. It checks `rank`, and so mustn't call it.
spec fn is_no_worse(quote: Quote, rival: Quote) -> Bool {
  (ours, theirs) = (quote.pieces, rival.pieces)
  if quote.packs != rival.packs { return quote.packs < rival.packs }
  if ours.main_count != theirs.main_count { return ours.main_count < theirs.main_count }
  if ours.blank_pages != theirs.blank_pages { return ours.blank_pages < theirs.blank_pages }
  if quote.sheets != rival.sheets { return quote.sheets < rival.sheets }
  ours.main.pages <= theirs.main.pages
}

// However a book is folded, it takes a spread for every four pages. Here every sheet is filled with
// them, so no mix of folds, on a sheet or in the book, could do with fewer packs.
spec fn fewest_packs(job: Job, paper: Paper) -> Int {
  spreads = job.pages.ceil_div(4) * job.copies_to_print()
  spreads.ceil_div(spreads_on(paper, job)).ceil_div(paper.pack_size)
}

// The spreads that fit on a sheet in rows, each with its trim and with its spine along the grain.
spec fn spreads_on(paper: Paper, job: Job) -> Int {
  sheet = paper.sheet
  (along, across) = match sheet.grain {
    :horizontal => (sheet.width, sheet.height)
    :vertical => (sheet.height, sheet.width)
  }

  in_line = (along - 2 * job.sheet_margin) / (job.height + 2 * job.trim)
  side_by_side = (across - 2 * job.sheet_margin) / (2 * (job.width + job.trim))
  in_line * side_by_side
}

proof fn folios_fill_their_sheets(quote: Quote) {
  require quote.pieces.main == :folio and quote.pieces.last == :folio
  claim quote.packs == fewest_packs(quote.job, quote.paper)

  Layout { job, sheet, piece, columns, rows, .. } = quote.main.layout
  prove columns == (sheet.width - 2 * job.sheet_margin) / piece.width
  prove rows == (sheet.height - 2 * job.sheet_margin) / piece.height
  prove quote.main.layout.pieces_per_sheet() == spreads_on(quote.paper, quote.job)
  prove quote.main.per_book == quote.job.pages.ceil_div(4)
  prove quote.sheets == quote.main.pieces.ceil_div(quote.main.layout.pieces_per_sheet())
  prove quote.packs == quote.sheets.ceil_div(quote.paper.pack_size)
}
