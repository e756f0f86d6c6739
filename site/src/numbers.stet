// The numbers that are typed in fields: the job's seven, and each paper's sheets on hand.
import editing { Draft }
import messages
import ./rules/catalog { Stock }
import ./rules/job { Job }
import ./rules/plan { Plan }

pub type Group = book | workshop

// These are in the order of the form.
pub table JobNumber | text: Literal? | unit: Str | least: Int | most: Int | group: Group {
  width             | `Page width`   | "mm"      | 50         | 500       | :book
  height            | `Page height`  | "mm"      | 50         | 500       | :book
  pages             | `Pages`        | ""        | 1          | 800       | :book
  copies            | `Copies`       | ""        | 1          | 10_000    | :book
  spoilage          | `Spoilage`     | "%"       | 0          | 100       | :workshop
  trim              | `Page trim`    | "mm"      | 0          | 30        | :workshop
  sheet_margin      | `Sheet trim`   | "mm"      | 0          | 30        | :workshop
}

JobNumber is translated

pub fn JobNumber.label(self) -> Text { say(self) }

pub fn JobNumber.get(self, job: Job) -> Int {
  // The field takes every number that a job can have.
  claim @least <= result <= @most

  match self {
    :width => job.width
    :height => job.height
    :pages => job.pages
    :copies => job.copies
    :spoilage => job.spoilage
    :trim => job.trim
    :sheet_margin => job.sheet_margin
  }
}

pub fn JobNumber.set(self, edit job: Job, number: Int) {
  require @least <= number <= @most

  // A job can have every number that the field takes, and no field is tied to its neighbor.
  claim never panics
  claim every other: JobNumber {
    other.get(job) == if other == self { number } else { other.get(old job) }
  }

  match self {
    :width => job.width = number
    :height => job.height = number
    :pages => job.pages = number
    :copies => job.copies = number
    :spoilage => job.spoilage = number
    :trim => job.trim = number
    :sheet_margin => job.sheet_margin = number
  }
}

pub type Field = job(JobNumber) | on_hand(Stock)

pub fn Field.get(self, plan: Plan) -> Int {
  match self {
    :job(number) => number.get(plan.job)
    :on_hand(stock) => plan.on_hand.get(stock) else 0
  }
}

pub fn Field.set(self, edit plan: Plan, value: Int) {
  match self {
    :job(number) => number.set(edit plan.job, value)
    :on_hand(stock) => plan.set_on_hand(stock, value)
  }
}

pub fn Field.counted_paper(self) -> Stock? {
  if self is :on_hand(stock) { stock } else { none }
}

pub fn Field.unit(self) -> Str {
  if self is :job(number) { number.unit } else { "" }
}

pub fn Field.range(self) -> (Int, Int) {
  if self is :job(number) { (number.least, number.most) } else { (0, 10_000) }
}

// An empty Sheets on hand means 0, but the job needs every one of its numbers.
pub fn Field.is_required(self) -> Bool { self is :job(_) }

// The number that has been typed, or none if the field refuses it.
pub fn Field.accept(self, draft: Draft<Int>) -> Int? {
  if draft.text().is_blank() and not @is_required() { return 0 }
  (number, (least, most)) = (try draft.value(), @range())
  if least <= number <= most { number } else { none }
}
