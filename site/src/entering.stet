// The entry that's being typed in a field.
//
// An edit begins at a field's first key, and ends with Enter or on leaving the field. An entry
// that's accepted goes into the plan and is kept by the browser at once. But "1.000" reads as 1 on
// the way, so a refusal puts back both the plan's number and the kept plan from before the edit.
import ./numbers { Field }
import ./rules/keeping { KeptEntry }
import ./rules/plan { Plan }
import ./saving

// What a field holds after a key. The number is none if the field refuses it.
pub data Entry { field: Field, number: Int? }

// `kept` is none while the browser keeps nothing of this edit.
data Edit { field: Field, last_good: Int, kept: KeptEntry? = none }

var unfinished: Edit? = none

pub fn follow(edit plan: Plan, entry: Entry) {
  Entry { field, number } = entry

  // Undo can change a field without moving the focus, so an edit may still be another field's.
  Edit { last_good, kept, .. } = if @unfinished is some(begun) and begun.field == field {
    begun
  } else {
    Edit { field, last_good: field.get(plan) }
  }

  field.set(edit plan, number else last_good)
  @unfinished = Edit { field, last_good, kept: keep_in_place_of(kept, entry, plan) }

  // Otherwise `saving.save` would take the return to the last good number for a change, and keep
  // this tab's book over the one that the refusal has just put back.
  saving.mark_as_saved(plan)
}

// Takes back what the edit's earlier keys had kept, and keeps the entry if it's accepted, even if
// this tab already had that number, since the browser may not. Returns what now stands of the edit.
fn keep_in_place_of(earlier: KeptEntry?, entry: Entry, plan: Plan) -> KeptEntry? {
  stored = saving.kept_plan()
  before = if earlier is some(kept) { kept.taken_back(stored) } else { stored }
  if entry.number is not none {
    kept = KeptEntry(before, plan, entry.field.counted_paper())
    if saving.keep(kept.after) { return kept }
  } else if earlier is not none {
    if saving.keep(before) { return none }
  }

  earlier
}

// The label around a field, which ends its edits. There's no change event for an edit that ends on
// the text it began with, so Enter and the focus's return end one too.
pub view EditedLabel(children: view(), ...label) {
  fn end_edit() { @unfinished = none }

  <label on.change={end_edit()} on.keydown.enter={end_edit()} on.focusin={end_edit()} ...>
    children()
  </label>
}
