// The field for any number that's typed. An entry that's refused stays in it until it's corrected.
import editing { Draft }
import messages
import ../entering { EditedLabel, Entry }
import ../numbers { Field }

table Say                      | text: Literal? {
  on_hand                      | `Sheets on hand`
  range(least: Int, most: Int) | `Use a whole number from {least} to {most}.`
}

Say is translated

fn label_of(field: Field) -> Text {
  if field is :job(number) { number.label() } else { say(:on_hand) }
}

// The field's label if its entry is refused, for a warning to list.
pub fn label_to_correct(field: Field, draft: Draft<Int>) -> List<Text> {
  if field.accept(draft) is none { [label_of(field)] } else { [] }
}

pub view NumberField(field: Field, edit draft: Draft<Int>, on.entry: Entry) {
  (least, most) = field.range()

  <EditedLabel class="field">
    {label_of(field)}
    <span class="input">
      <input
        aria-label={label_of(field)}
        inputmode="numeric"
        required={field.is_required()}
        aria-invalid={field.accept(@draft) is none}
        value={edit @draft}
        on.input={on.entry(Entry { field, number: field.accept(@draft) })}
      />
      if not field.unit().is_empty() { <span class="muted">{field.unit()}</span> }
    </span>
    // The style sheet shows this while the entry is refused.
    <small class="danger">{say(:range(least, most))}</small>
  </EditedLabel>
}
