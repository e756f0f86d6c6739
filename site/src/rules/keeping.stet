// What the browser keeps for a visit with no link: one count for each paper, and the book, folds
// and shortlist that were changed last. All its tabs share that. It's none until the first change.
import ./catalog { Stock }
import ./plan { Plan }

// A tab's plan has been changed, by entering the count of the paper `counted` or in some other way.
// Its other counts may be out of date, or have come by a link.
pub fn after_change(kept: Plan?, plan: Plan, counted: Stock?) -> Plan {
  claim identical(result, Plan { ..plan, on_hand: result.on_hand })
  claim if counted is some(stock) {
    (result.on_hand.get(stock) else 0) == (plan.on_hand.get(stock) else 0)
  }

  claim every stock: Stock {
    stock == counted or result.on_hand.get(stock) == kept?.on_hand.get(stock)
  }

  var changed = Plan { ..plan, on_hand: kept?.on_hand else Map() }
  if counted is some(stock) { changed.set_on_hand(stock, plan.on_hand.get(stock) else 0) }
  changed
}
