// The fields that describe the book and the workshop. Every valid entry takes effect at once. The
// numbers are tied to a draft, so that any other entry stays in its field until it's corrected.
import editing { Draft }
import messages
import ../rules/binding { Binding }
import ../rules/job { Job, Press }
import ../saving
import ./words

table Say                      | text: Literal? {
  book                         | `The book`
  width                        | `Page width`
  height                       | `Page height`
  pages                        | `Pages`
  copies                       | `Copies`
  binding                      | `Binding`
  equal_sections               | `Keep all sections equal`
  workshop                     | `The workshop`
  spoilage                     | `Spoilage`
  trim                         | `Page trim`
  sheet_margin                 | `Sheet trim`
  trim_hint                    | `Each page is trimmed at its head, foot and fore edge, and each sheet on all four sides.`
  press                        | `Press`
  range(least: Int, most: Int) | `Use a whole number from {least} to {most}.`
}

Say is translated

// An entry that's refused or empty gives way to the last good job's number.
pub fn apply_entries(edit job: Job, entries: Draft<Job>, last_good: Job) {
  job.width = entries.width.value() else last_good.width
  job.height = entries.height.value() else last_good.height
  job.pages = entries.pages.value() else last_good.pages
  job.copies = entries.copies.value() else last_good.copies
  job.spoilage = entries.spoilage.value() else last_good.spoilage
  job.trim = entries.trim.value() else last_good.trim
  job.sheet_margin = entries.sheet_margin.value() else last_good.sheet_margin
}

// The labels of the entries that are refused or empty. With none, the job is the one in the fields.
pub fn labels_to_correct(entries: Draft<Job>) -> List<Text> {
  [
    (Say.width, entries.width.value() is none),
    (Say.height, entries.height.value() is none),
    (Say.pages, entries.pages.value() is none),
    (Say.copies, entries.copies.value() is none),
    (Say.spoilage, entries.spoilage.value() is none),
    (Say.trim, entries.trim.value() is none),
    (Say.sheet_margin, entries.sheet_margin.value() is none),
  ].filter_map(((label, is_wrong)) => if is_wrong { say(label) } else { none })
}

// After each key, `on.entry` says whether that field's entry is accepted.
pub view BookFields(edit entries: Draft<Job>, edit job: Job, on.entry: Bool) {
  <section>
    <h2 class="eyebrow">{say(:book)}</h2>
    <div class="fields">
      <Field label={say(:width)} unit="mm" range={(50, 500)}>
        <input
          aria-label={say(:width)}
          inputmode="numeric"
          required
          aria-invalid={@entries.width.value() is none}
          value={edit @entries.width}
          on.input={on.entry(@entries.width.value() is not none)}
        />
      </Field>
      <Field label={say(:height)} unit="mm" range={(50, 500)}>
        <input
          aria-label={say(:height)}
          inputmode="numeric"
          required
          aria-invalid={@entries.height.value() is none}
          value={edit @entries.height}
          on.input={on.entry(@entries.height.value() is not none)}
        />
      </Field>
      <Field label={say(:pages)} range={(1, 800)}>
        <input
          aria-label={say(:pages)}
          inputmode="numeric"
          required
          aria-invalid={@entries.pages.value() is none}
          value={edit @entries.pages}
          on.input={on.entry(@entries.pages.value() is not none)}
        />
      </Field>
      <Field label={say(:copies)} range={(1, 10_000)}>
        <input
          aria-label={say(:copies)}
          inputmode="numeric"
          required
          aria-invalid={@entries.copies.value() is none}
          value={edit @entries.copies}
          on.input={on.entry(@entries.copies.value() is not none)}
        />
      </Field>
    </div>
    <label>
      {say(:binding)}
      <select value={edit @job.binding}>
        for choice in Binding.all {
          <option value={choice.name}>{words.binding_name(choice)}</option>
        }
      </select>
    </label>
    <label>
      <input type="checkbox" role="switch" checked={edit @job.has_equal_sections}/>
      {say(:equal_sections)}
    </label>
  </section>
}

pub view WorkshopFields(edit entries: Draft<Job>, edit job: Job, on.entry: Bool) {
  <section>
    <h2 class="eyebrow">{say(:workshop)}</h2>
    <div class="fields three">
      <Field label={say(:spoilage)} unit="%" range={(0, 100)}>
        <input
          aria-label={say(:spoilage)}
          inputmode="numeric"
          required
          aria-invalid={@entries.spoilage.value() is none}
          value={edit @entries.spoilage}
          on.input={on.entry(@entries.spoilage.value() is not none)}
        />
      </Field>
      <Field label={say(:trim)} unit="mm" range={(0, 30)}>
        <input
          aria-label={say(:trim)}
          inputmode="numeric"
          required
          aria-invalid={@entries.trim.value() is none}
          value={edit @entries.trim}
          on.input={on.entry(@entries.trim.value() is not none)}
        />
      </Field>
      <Field label={say(:sheet_margin)} unit="mm" range={(0, 30)}>
        <input
          aria-label={say(:sheet_margin)}
          inputmode="numeric"
          required
          aria-invalid={@entries.sheet_margin.value() is none}
          value={edit @entries.sheet_margin}
          on.input={on.entry(@entries.sheet_margin.value() is not none)}
        />
      </Field>
    </div>
    <small class="muted">{say(:trim_hint)}</small>
    <label>
      {say(:press)}
      <select value={edit @job.press}>
        for press in Press.all {
          <option value={press.name}>{words.press_name(press)}</option>
        }
      </select>
    </label>
  </section>
}

// The entries' types decide what is accepted. The style sheet shows the range while an entry isn't.
pub view Field(label: Str, unit: Str = "", range: (Int, Int), children: view()) {
  // There's no change event for an edit that ends on the text it began with.
  <label
    class="field"
    on.change={saving.finish_edit()}
    on.keydown.enter={saving.finish_edit()}
    on.focusin={saving.finish_edit()}
  >
    {label}
    <span class="input">
      children()
      if not unit.is_empty() { <span class="muted">{unit}</span> }
    </span>
    <small class="danger">{say(:range(range.0, range.1))}</small>
  </label>
}
