// A job, and the choices that have been made about its paper.
import ./catalog { Stock }
import ./job { Job }
import ./layout { Fold }
import ./search

pub data Plan { job: Job = Job {}, folds: Map<Stock, Fold> = Map(), shortlist: List<Stock> = [] }

// Choosing the recommended fold forgets the choice, so the paper follows the job again.
pub fn Plan.choose_fold(edit self, stock: Stock, fold: Fold) {
  if search.recommend(@job, stock.paper)?.sections.main == fold {
    _ = @folds.swap_remove(stock)
  } else {
    @folds[stock] = fold
  }
}

pub fn Plan.toggle_shortlisted(edit self, stock: Stock) {
  if @shortlist.has(stock) {
    @shortlist.retain(other => other != stock)
  } else {
    @shortlist.push(stock)
  }
}
