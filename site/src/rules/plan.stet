// A job, and the choices that have been made about its paper.
import ./catalog { Stock }
import ./job { Job }
import ./layout { Fold }

pub data Plan { job: Job = Job {}, folds: Map<Stock, Fold> = Map(), shortlist: List<Stock> = [] }

// The fold is kept even if it's the best buy, since another job may have another best buy.
pub fn Plan.choose_fold(edit self, stock: Stock, fold: Fold) {
  claim @folds.get(stock) == fold
  claim differs_only_in_fold(self, old self, stock)

  @folds[stock] = fold
}

pub fn Plan.follow_best_buy(edit self, stock: Stock) {
  claim @folds.get(stock) is none
  claim differs_only_in_fold(self, old self, stock)

  _ = @folds.swap_remove(stock)
}

// No other paper's fold is lost, and nor is anything else.
spec fn differs_only_in_fold(plan: Plan, earlier: Plan, stock: Stock) -> Bool {
  plan.job == earlier.job and plan.shortlist == earlier.shortlist and every other: Stock {
    other == stock or plan.folds.get(other) == earlier.folds.get(other)
  }
}

pub fn Plan.toggle_shortlisted(edit self, stock: Stock) {
  claim every other: Stock {
    (@shortlist.has(other) != (old @shortlist).has(other)) == (other == stock)
  }

  claim identical(self, Plan { ..old self, shortlist: @shortlist })

  if @shortlist.has(stock) {
    @shortlist.retain(other => other != stock)
  } else {
    @shortlist.push(stock)
  }
}
