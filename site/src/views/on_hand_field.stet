// The open paper's field for its sheets on hand. Like the job's fields, it takes effect at once,
// and gives way to the last good number while its entry is refused.
import editing { Draft }
import messages
import ../rules/paper { SheetsOnHand }
import ./job_form { Field }

table Say | text: Literal? {
  label   | `Sheets on hand`
}

Say is translated

// If the entry is refused, `sheets` is the last good number.
pub data Count { sheets: SheetsOnHand, is_accepted: Bool }

// This is none if the entry is refused.
fn sheets_in(entry: Draft<SheetsOnHand>) -> SheetsOnHand? {
  if entry.text().is_blank() { 0 } else { entry.value() }
}

pub fn label_to_correct(entry: Draft<SheetsOnHand>) -> List<Text> {
  if sheets_in(entry) is none { [say(:label)] } else { [] }
}

pub view OnHandField(edit entry: Draft<SheetsOnHand>, sheets: SheetsOnHand, on.count: Count) {
  // The number as the last finished edit left it, since "2.5" reads as 2 while it's being typed.
  var last_good = sheets

  <div class="on-hand-field">
    <Field label={say(:label)} range={(0, 10_000)}>
      <input
        aria-label={say(:label)}
        inputmode="numeric"
        aria-invalid={sheets_in(@entry) is none}
        value={edit @entry}
        on.input={
          typed = sheets_in(@entry)
          on.count(Count { sheets: typed else @last_good, is_accepted: typed is not none })
        }
        on.change={@last_good = sheets_in(@entry) else @last_good}
      />
    </Field>
  </div>
}
