// A plan as text that needs no escaping in an address. Its parts are the job's numbers, the press,
// the kind of sections, the chosen folds and the shortlist, as in
// "135.205.82.300.10.5.10-full_sheet-mixed-alerce.quarto-alerce.pluma-v1". The version is last so
// that a link which has been cut short is noticed. A sewn or stapled book has its binding before
// the version, as in "-sewn_16-v2".
import ./binding { Binding }
import ./catalog { Stock }
import ./job { Copies, Job, Margin, PageCount, PageSide, Percent, Press }
import ./layout { Fold }
import ./plan { Plan }

pub fn write_plan(plan: Plan) -> Text {
  job = plan.job
  size = "{job.width}.{job.height}.{job.pages}.{job.copies}"
  allowances = "{job.spoilage}.{job.trim}.{job.sheet_margin}"
  sections = if job.has_equal_sections { "equal" } else { "mixed" }
  folds = plan.folds.map((stock, fold) => "{stock.name}.{fold.name}").join(".")
  shortlist = plan.shortlist.map(stock => stock.name).join(".")
  ending = if job.binding == :as_folded { "v1" } else { "{job.binding.name}-v2" }
  "{size}.{allowances}-{job.press.name}-{sections}-{folds}-{shortlist}-{ending}"
}

// This is none if any part is wrong, since a guess could put a wrong quote before someone.
pub fn read_plan(text: Str) -> Plan? {
  parts = text.split('-').list()
  [numbers, press, sections, folds, shortlist, ..] = parts else return none
  var plan = Plan { job: try read_job(numbers, press, sections, try read_binding(parts[5..])) }

  for pair in items(folds).chunks(2) {
    [stock, fold] = pair else return none
    plan.folds[try Stock.from_name(stock)] = try Fold.from_name(fold)
  }

  for name in items(shortlist) { plan.shortlist.push(try Stock.from_name(name)) }

  plan
}

fn read_binding(ending: [Str]) -> Binding? {
  match ending {
    ["v1"] => Binding.as_folded
    [name, "v2"] => Binding.from_name(name)
    else => none
  }
}

fn read_job(numbers: Str, press: Str, sections: Str, binding: Binding) -> Job? {
  [width, height, pages, copies, spoilage, trim, sheet_margin] = items(numbers) else return none
  if sections is not ("equal" | "mixed") { return none }

  Job {
    width: try PageSide.of(try width.to_int()),
    height: try PageSide.of(try height.to_int()),
    pages: try PageCount.of(try pages.to_int()),
    copies: try Copies.of(try copies.to_int()),
    spoilage: try Percent.of(try spoilage.to_int()),
    trim: try Margin.of(try trim.to_int()),
    sheet_margin: try Margin.of(try sheet_margin.to_int()),
    press: try Press.from_name(press),
    binding,
    has_equal_sections: sections == "equal",
  }
}

fn items(part: Str) -> List<Str> {
  if part.is_empty() { [] } else { part.split('.').list() }
}

test "any plan reads back as it was written" (plan: Plan) {
  expect read_plan(write_plan(plan)) == plan
}

test "a link that is cut short anywhere is refused" (plan: Plan) {
  text = write_plan(plan)
  for length in 0..text.size { expect read_plan(text.first_bytes(length)) is none }
}

expect read_plan("135.205.82.300.10.5.10-full_sheet-mixed---v1") == Plan {}
expect read_plan("135.205.82.0.10.5.10-full_sheet-mixed---v1") is none
expect read_plan("135.205.82.300.10.5.10-full_sheet-mixed-alerce--v1") is none
expect read_plan("135.205.82.300.10.5.10-full_sheet-mixed--vellum-v1") is none
expect read_plan("135.205.82.300.10.5-full_sheet-mixed---v1") is none
expect read_plan("135.205.82.300.10.5.10-full_sheet-even---v1") is none
expect read_plan("135.205.82.300.10.5.10-full_sheet-mixed---v2") is none
expect read_plan("135.205.82.300.10.5.10-full_sheet-mixed---sewn_28-v2") is none
expect read_plan("135.205.82.300.10.5.10-full_sheet-mixed---stapled-v1") is none

// A round trip would still pass if the writer and the reader both changed, but bookmarks wouldn't.
test "a link that has been bookmarked keeps its meaning" {
  plan = read_plan("148.210.41.50.8.3.12-digital-equal-alerce.quarto-pluma.roneo-v1")
  expect plan?.job == Job {
    width: 148,
    height: 210,
    pages: 41,
    copies: 50,
    spoilage: 8,
    trim: 3,
    sheet_margin: 12,
    press: :digital,
    binding: :as_folded,
    has_equal_sections: true,
  }

  expect plan?.folds.get(:alerce) == Fold.quarto and plan?.shortlist == [Stock.pluma, Stock.roneo]
}

test "so does one to a sewn or a stapled book" {
  start = "135.205.82.300.10.5.10-full_sheet-mixed--pluma"
  expect read_plan("{start}-sewn_20-v2")
    == Plan { job: Job { binding: :sewn_20 }, shortlist: [:pluma] }
  expect read_plan("{start}-stapled-v2")?.job == Job { binding: :stapled }
}
