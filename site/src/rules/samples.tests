// Papers with round numbers, for tests whose answers are worked out by hand.
import ./job { Job }
import ./layout { Fold, lay_out }
import ./paper { Axis, Grams, PackSize, Paper, Sheet, SheetsOnHand }
import ./quote { Quote, quote_for }

pub fn sample_paper(
  grain: Axis = :horizontal,
  grams: Grams = 80,
  pack_size: PackSize = 100,
) -> Paper {
  Paper {
    sheet: Sheet { width: 1100, height: 770, grain },
    shade: :ivory,
    grams,
    caliper: 100,
    opacity: 90,
    pack_size,
    pack_price: 20_000,
  }
}

pub fn sample_quote(job: Job, main: Fold, last: Fold, on_hand: SheetsOnHand = 0) -> Quote {
  paper = sample_paper().with_on_hand(on_hand)
  quote_for(paper, lay_out(job, paper, main), lay_out(job, paper, last))
    else panic("the last fold is too small")
}
