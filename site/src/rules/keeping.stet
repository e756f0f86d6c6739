// What the browser keeps for a visit with no link: one count for each paper, and the book, folds
// and shortlist that were changed last. All its tabs share that. It's none until the first change.
import ./catalog { Stock }
import ./plan { Plan }

// A tab's plan has been changed, by entering the count of the paper `counted` or in some other way.
// Its other counts may be out of date, or have come by a link.
pub fn after_change(kept: Plan?, plan: Plan, counted: Stock?) -> Plan {
  claim identical(result, Plan { ..plan, on_hand: result.on_hand })
  claim if counted is some(stock) {
    (result.on_hand.get(stock) else 0) == (plan.on_hand.get(stock) else 0)
  }

  claim every stock: Stock {
    stock == counted or result.on_hand.get(stock) == kept?.on_hand.get(stock)
  }

  var changed = Plan { ..plan, on_hand: kept?.on_hand else Map() }
  if counted is some(stock) { changed.set_on_hand(stock, plan.on_hand.get(stock) else 0) }
  changed
}

// An entry that's still being typed. It's kept at once, but its next key may get it refused.
pub type KeptEntry { counted: Stock?, before: Plan?, pub readonly after: Plan }
  claim every stock: Stock {
    stock == @counted or @after.on_hand.get(stock) == @before?.on_hand.get(stock)
  }

pub fn KeptEntry.new(kept: Plan?, plan: Plan, counted: Stock?) -> KeptEntry {
  claim result.counted == counted and identical(result.before, kept)
  claim identical(result.after, after_change(kept, plan, counted))

  KeptEntry { counted, before: kept, after: after_change(kept, plan, counted) }
}

// What the browser should keep in place of `kept`, as if the edit had never begun.
pub fn KeptEntry.taken_back(self, kept: Plan?) -> Plan? {
  claim if kept == @after { identical(result, @before) }

  // Whatever another tab has changed meanwhile stands.
  claim if kept != @after and kept is some(newer) {
    result is some(plan) and identical(plan, Plan { ..newer, on_hand: plan.on_hand })
  }

  claim every stock: Stock {
    is_typed_count = stock == @counted and kept?.on_hand.get(stock) == @after.on_hand.get(stock)
    kept is none
      or if is_typed_count {
        (result?.on_hand.get(stock) else 0) == (@before?.on_hand.get(stock) else 0)
      } else {
        result?.on_hand.get(stock) == kept?.on_hand.get(stock)
      }
  }

  if kept == @after { return @before }

  var newer = try kept
  if @counted is some(stock) and newer.on_hand.get(stock) == @after.on_hand.get(stock) {
    newer.set_on_hand(stock, @before?.on_hand.get(stock) else 0)
  }

  newer
}

pub proof fn a_refused_entry_changes_nothing(kept: Plan?, plan: Plan, counted: Stock?) {
  spec typed = KeptEntry(kept, plan, counted)
  claim identical(typed.taken_back(typed.after), kept)
}
