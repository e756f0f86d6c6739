// The fields that describe the book and the workshop. Every valid entry takes effect at once. The
// numbers are tied to drafts, so that any other entry stays in its field until it's corrected.
import editing { Draft }
import messages
import ../entering { Entry }
import ../numbers { Group, JobNumber }
import ../rules/binding { Binding }
import ../rules/job { Job, Press }
import ./number_field { NumberField, label_to_correct }
import ./words

table Say        | text: Literal? {
  book           | `The book`
  binding        | `Binding`
  equal_sections | `Keep all sections equal`
  workshop       | `The workshop`
  trim_hint      | `Each page is trimmed at its head, foot and fore edge, and each sheet on all four sides.`
  press          | `Press`
}

Say is translated

// What each of the job's fields holds, whether or not it's accepted.
pub type Drafts = Map<JobNumber, Draft<Int>>

pub fn drafts_of(job: Job) -> Drafts {
  Map.of(JobNumber.all, number => (number, Draft.of(number.get(job))))
}

// The labels of the entries that are refused or empty. With none, the job is the one in the fields.
pub fn labels_to_correct(drafts: Drafts) -> List<Text> {
  JobNumber.all.flat_map(number => label_to_correct(:job(number), drafts[number]))
}

pub view BookFields(edit drafts: Drafts, edit job: Job, on.entry: Entry) {
  <section>
    <h2 class="eyebrow">{say(:book)}</h2>
    <NumberFields group={:book} drafts={edit @drafts} on.entry={on.entry(value)}/>
    <label>
      {say(:binding)}
      <select value={edit @job.binding}>
        for choice in Binding.all {
          <option value={choice.name}>{words.binding_name(choice)}</option>
        }
      </select>
    </label>
    <label>
      <input type="checkbox" role="switch" checked={edit @job.has_equal_sections}/>
      {say(:equal_sections)}
    </label>
  </section>
}

pub view WorkshopFields(edit drafts: Drafts, edit job: Job, on.entry: Entry) {
  <section>
    <h2 class="eyebrow">{say(:workshop)}</h2>
    <NumberFields group={:workshop} drafts={edit @drafts} on.entry={on.entry(value)}/>
    <small class="muted">{say(:trim_hint)}</small>
    <label>
      {say(:press)}
      <select value={edit @job.press}>
        for press in Press.all {
          <option value={press.name}>{words.press_name(press)}</option>
        }
      </select>
    </label>
  </section>
}

view NumberFields(group: Group, edit drafts: Drafts, on.entry: Entry) {
  <div class="fields" class.three={group == :workshop}>
    for number in JobNumber.all.filter(number => number.group == group) {
      <NumberField field={:job(number)} draft={edit @drafts[number]} on.entry={on.entry(value)}/>
    }
  </div>
}
