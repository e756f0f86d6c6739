// A job, and the choices that have been made about its paper.
import ./catalog { Stock }
import ./job { Job }
import ./layout { Fold }
import ./search

pub data Plan { job: Job = Job {}, folds: Map<Stock, Fold> = Map(), shortlist: List<Stock> = [] }

// Choosing the recommended fold forgets the choice, so the paper follows the job again.
pub fn Plan.choose_fold(edit self, stock: Stock, fold: Fold) {
  spec is_recommended = search.recommend(old @job, stock.paper)?.sections.main == fold
  claim if is_recommended { @folds.get(stock) is none } else { @folds.get(stock) == fold }

  // No other paper's fold is lost, and nor is anything else.
  claim every other: Stock {
    other == stock or @folds.get(other) == (old @folds).get(other)
  }

  claim @job == old @job and @shortlist == old @shortlist

  if search.recommend(@job, stock.paper)?.sections.main == fold {
    _ = @folds.swap_remove(stock)
  } else {
    @folds[stock] = fold
  }
}

pub fn Plan.toggle_shortlisted(edit self, stock: Stock) {
  claim every other: Stock {
    (@shortlist.has(other) != (old @shortlist).has(other)) == (other == stock)
  }

  claim identical(self, Plan { ..old self, shortlist: @shortlist })

  if @shortlist.has(stock) {
    @shortlist.retain(other => other != stock)
  } else {
    @shortlist.push(stock)
  }
}
