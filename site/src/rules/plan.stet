// A job, and the choices that have been made about its paper.
import ./catalog { Stock }
import ./job { Job }
import ./layout { Fold }
import ./paper { SheetsOnHand }

pub data Plan {
  job: Job = Job {},
  folds: Map<Stock, Fold> = Map(),
  shortlist: List<Stock> = [],
  // A paper that isn't here has no sheets on hand.
  on_hand: Map<Stock, SheetsOnHand> = Map(),
}

// The fold is kept even if it's the best buy, since another job may have another best buy.
pub fn Plan.choose_fold(edit self, stock: Stock, fold: Fold) {
  claim @folds.get(stock) == fold
  claim differs_only_in_fold(self, old self, stock)

  @folds[stock] = fold
}

pub fn Plan.follow_best_buy(edit self, stock: Stock) {
  claim @folds.get(stock) is none
  claim differs_only_in_fold(self, old self, stock)

  _ = @folds.swap_remove(stock)
}

// No other paper's fold is lost, and nor is anything else.
spec fn differs_only_in_fold(plan: Plan, earlier: Plan, stock: Stock) -> Bool {
  identical(plan, Plan { ..earlier, folds: plan.folds }) and every other: Stock {
    other == stock or plan.folds.get(other) == earlier.folds.get(other)
  }
}

pub fn Plan.toggle_shortlisted(edit self, stock: Stock) {
  claim every other: Stock {
    (@shortlist.has(other) != (old @shortlist).has(other)) == (other == stock)
  }

  claim identical(self, Plan { ..old self, shortlist: @shortlist })

  if @shortlist.has(stock) {
    @shortlist.retain(other => other != stock)
  } else {
    @shortlist.push(stock)
  }
}

// A paper with none is dropped, so that the plan and its link are as if it had never had any.
pub fn Plan.set_on_hand(edit self, stock: Stock, sheets: SheetsOnHand) {
  claim (@on_hand.get(stock) else 0) == sheets and @on_hand.has(stock) == (sheets > 0)
  claim every other: Stock {
    other == stock or @on_hand.get(other) == (old @on_hand).get(other)
  }

  claim identical(self, Plan { ..old self, on_hand: @on_hand })

  if sheets == 0 { _ = @on_hand.swap_remove(stock) } else { @on_hand[stock] = sheets }
}
