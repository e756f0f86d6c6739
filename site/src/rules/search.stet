// Tries every fold on a paper, and picks the one to recommend.
import ./job { Job }
import ./layout { Fold, Layout, Refusal, is_reason, is_workable, lay_out }
import ./paper { Paper, SheetsOnHand }
import ./quote { Quote, folds_decide_the_figures, makes_a_book, quote_for }

part proofs/search

// Why pieces that can be cut, printed and folded still can't be bound.
pub type BindingRefusal = does_not_add_up | too_thick_to_sew | too_thick_to_staple

pub type Outcome = offered(Quote) | refused(Refusal) | unbindable(BindingRefusal)

// A paper is unfit if it can't be folded for the book. It's too thick if it can, but no way of
// making the book can be bound.
pub type Omission = unfit | too_thick_to_sew | too_thick_to_staple

// A lower rank is better. Money comes first, and then the work of folding and sewing.
fn rank(quote: Quote) -> (Int, Int, Int, Int) {
  (quote.packs, quote.pieces.count(), quote.pieces.blank_pages, quote.sheets)
}

// The best way to make the book with this fold for all of its pieces, or all but the last.
pub fn try_fold(job: Job, paper: Paper, fold: Fold) -> Outcome {
  claim never panics
  claim (result is :offered(_)) == is_usable(job, paper, fold)
  claim if job.binding == :as_folded { (result is :offered(_)) == is_workable(job, paper, fold) }
  claim if result is :offered(quote) { is_for(quote, job, paper) and quote.pieces.main == fold }
  claim if result is :offered(quote) { is_best_for_its_fold(quote) }
  claim if result is :refused(refusal) { is_reason(refusal, job, paper, fold) }
  claim if result is :unbindable(refusal) { is_binding_reason(refusal, job, paper, fold) }

  main = lay_out(job, paper, fold) catch refusal { return :refused(refusal) }
  if not job.binding.adds_up_from(fold.pages) { return :unbindable(:does_not_add_up) }

  var best: Quote? = none
  for tried, ending in Fold.all {
    // Only the last piece changes as the best quote is replaced.
    invariant if best is some(quote) { is_for(quote, job, paper) and quote.pieces.main == fold }
    invariant (best is not none)
      == any earlier in Fold.all[..tried] { is_a_way(job, paper, fold, earlier) }

    // No last piece that has been tried would do better.
    invariant every rival: Quote {
      was_tried = Fold.all[..tried].has(rival.pieces.last)
      if is_for(rival, job, paper) and rival.pieces.main == fold and was_tried {
        best is some(quote) and is_no_worse(quote, rival)
      }
    }

    if ending.pages > fold.pages or (job.has_equal_sections and ending != fold) { continue }
    last = lay_out(job, paper, ending) catch _ { continue }
    other = quote_for(paper, main, last) else continue
    proof folds_decide_the_figures(other)
    if best is some(quote) and rank(quote) <= rank(other) { continue }
    best = other
  }

  if best is some(quote) { return :offered(quote) }
  :unbindable(if job.binding == :stapled { :too_thick_to_staple } else { :too_thick_to_sew })
}

// The best buy. It's none if every fold is refused, whether it can't be made or can't be bound.
pub fn recommend(job: Job, paper: Paper) -> Quote? {
  claim never panics
  claim (result is none) == every fold in Fold.all { not is_usable(job, paper, fold) }
  claim if result is some(quote) { is_for(quote, job, paper) }
  claim if result is some(quote) { is_best_buy(quote) }
  claim if result is some(quote) { quote.packs <= fewest_packs(job, paper) }

  // This is a step, which compares the result with what `try_fold` offers. The promise is
  // `is_best_buy`, which compares it with every quote that the rules allow.
  claim every fold in Fold.all { is_no_dearer(result, try_fold(job, paper, fold)) }

  var best: Quote? = none
  for tried, fold in Fold.all {
    // The best so far is one that `try_fold` offered.
    invariant if best is some(quote) { is_for(quote, job, paper) }

    // Its fold is one that has been tried, and so is smaller than those still to come.
    invariant if best is some(quote) { Fold.all[..tried].has(quote.pieces.main) }

    // The best so far is no dearer than any fold that has been tried.
    invariant every earlier in Fold.all[..tried] {
      is_no_dearer(best, try_fold(job, paper, earlier))
    }

    // Nor does any way of using those folds beat it on a tie.
    invariant every rival: Quote {
      if is_for(rival, job, paper) and Fold.all[..tried].has(rival.pieces.main) {
        best is some(quote) and is_no_worse(quote, rival)
      }
    }

    :offered(other) = try_fold(job, paper, fold) else continue
    prove if best is some(quote) { quote.pieces.main.pages < fold.pages }
    if best is some(quote) and rank(quote) <= rank(other) { continue }
    best = other
  }

  // The best buy is no dearer than folios, which leave no room for another spread.
  proof {
    folios_are_usable_if_any_fold_is(job, paper)
    if try_fold(job, paper, :folio) is :offered(folios) { folios_fill_their_sheets(folios) }
  }

  best
}

// Why a paper can't make the book at all, or none if it can. It's enough to try folios.
pub fn why_left_out(job: Job, paper: Paper) -> Omission? {
  spec can_be_folded = any fold in Fold.all { is_workable(job, paper, fold) }
  claim never panics
  claim (result is none) == (recommend(job, paper) is not none)
  claim (result is some(:unfit)) == not can_be_folded
  claim if result is some(:too_thick_to_sew) { job.binding.sewn_in is not none }
  claim if result is some(:too_thick_to_staple) { job.binding == :stapled }

  proof folios_are_usable_if_any_fold_is(job, paper)
  match try_fold(job, paper, :folio) {
    :offered(_) => none
    :refused(_) => :unfit
    :unbindable(:too_thick_to_sew) => :too_thick_to_sew
    :unbindable(:too_thick_to_staple) => :too_thick_to_staple
    :unbindable(:does_not_add_up) => panic("folios add up to any section")
  }
}

// What the claims above are measured by. None of it calls the code that it checks.

// There's some way to make and bind the book with this as its main fold.
pub spec fn is_usable(job: Job, paper: Paper, fold: Fold) -> Bool {
  opaque
  adds_up(job, fold) and any last in Fold.all { is_a_way(job, paper, fold, last) }
}

spec fn adds_up(job: Job, fold: Fold) -> Bool {
  if job.binding.sewn_in is some(size) { size % fold.pages == 0 } else { true }
}

spec fn is_a_way(job: Job, paper: Paper, main: Fold, last: Fold) -> Bool {
  may_pair(job, paper, main, last) and makes_a_book(job, paper, main, last)
}

// The refusal is true, and none that comes before it applies.
spec fn is_binding_reason(refusal: BindingRefusal, job: Job, paper: Paper, fold: Fold) -> Bool {
  is_always_too_thick = adds_up(job, fold)
    and every last in Fold.all { not is_a_way(job, paper, fold, last) }
  is_workable(job, paper, fold) and match refusal {
    :does_not_add_up => not adds_up(job, fold)
    :too_thick_to_sew => is_always_too_thick and job.binding.sewn_in is not none
    :too_thick_to_staple => is_always_too_thick and job.binding == :stapled
  }
}

// The quote is for this job and paper, and its folds are allowed.
pub spec fn is_for(quote: Quote, job: Job, paper: Paper) -> Bool {
  quote.job == job
    and quote.paper == paper
    and may_pair(job, paper, quote.pieces.main, quote.pieces.last)
}

// The workshop can make both kinds of piece. A last piece that differs is smaller, and comes after
// at least one of the others.
spec fn may_pair(job: Job, paper: Paper, main: Fold, last: Fold) -> Bool {
  may_shrink = not job.has_equal_sections and job.pages > main.pages
  is_workable(job, paper, main)
    and is_workable(job, paper, last)
    and (last == main or (may_shrink and last.pages < main.pages))
}

// A rival is any quote that the rules allow, whether or not the search ever makes it.
pub spec fn is_best_buy(quote: Quote) -> Bool {
  every rival: Quote {
    if is_for(rival, quote.job, quote.paper) { is_no_worse(quote, rival) }
  }
}

pub spec fn is_best_for_its_fold(quote: Quote) -> Bool {
  every rival: Quote {
    if is_for(rival, quote.job, quote.paper) and rival.pieces.main == quote.pieces.main {
      is_no_worse(quote, rival)
    }
  }
}

// The order that README.md promises. It checks `rank`, and so mustn't call it.
spec fn is_no_worse(quote: Quote, rival: Quote) -> Bool {
  (ours, theirs) = (quote.pieces, rival.pieces)
  if quote.packs != rival.packs { return quote.packs < rival.packs }
  if ours.main_count != theirs.main_count { return ours.main_count < theirs.main_count }
  if ours.blank_pages != theirs.blank_pages { return ours.blank_pages < theirs.blank_pages }
  if quote.sheets != rival.sheets { return quote.sheets < rival.sheets }
  ours.main.pages <= theirs.main.pages
}

// However a book is folded, it takes a spread for every four pages. Here every sheet is filled with
// them, so no mix of folds, on a sheet or in the book, could do with fewer packs.
spec fn fewest_packs(job: Job, paper: Paper) -> Int {
  spreads = job.pages_to_hold().ceil_div(4) * job.copies_to_print()
  sheets = spreads.ceil_div(spreads_on(paper, job))
  if sheets <= paper.on_hand { 0 } else { (sheets - paper.on_hand).ceil_div(paper.pack_size) }
}

// The spreads that fit on a sheet in rows, each with its trim and with its spine along the grain.
spec fn spreads_on(paper: Paper, job: Job) -> Int {
  sheet = paper.sheet
  (along, across) = match sheet.grain {
    :horizontal => (sheet.width, sheet.height)
    :vertical => (sheet.height, sheet.width)
  }

  in_line = (along - 2 * job.sheet_margin) / (job.height + 2 * job.trim)
  side_by_side = (across - 2 * job.sheet_margin) / (2 * (job.width + job.trim))
  in_line * side_by_side
}
