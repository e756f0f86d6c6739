// The open paper's field for its sheets on hand. Like the job's fields, it takes effect at once,
// and gives way to the last good number while its entry is refused.
import editing { Draft }
import ../numbers { Field }
import ../rules/catalog { Stock }
import ../rules/paper { SheetsOnHand }
import ./number_field { NumberField }

// If the entry is refused, `sheets` is the last good number.
pub data Count { sheets: SheetsOnHand, is_accepted: Bool }

pub view OnHandField(stock: Stock, edit draft: Draft<Int>, sheets: SheetsOnHand, on.count: Count) {
  // The number as the last finished edit left it, since "2.5" reads as 2 while it's being typed.
  var last_good = Int(sheets)

  field = Field.on_hand(stock)

  <div class="on-hand-field" on.change={@last_good = field.accept(@draft) else @last_good}>
    <NumberField
      field={field}
      draft={edit @draft}
      on.entry={on.count(Count { sheets: value else @last_good, is_accepted: value is not none })}
    />
  </div>
}
