// A plan as text that needs no escaping in an address. Its parts are the job's numbers, the press,
// the kind of sections, the chosen folds and the shortlist, as in
// "135.205.82.300.10.5.10-full_sheet-mixed-alerce.quarto-alerce.pluma-v1". The version is last so
// that a link which has been cut short is noticed. A sewn or stapled book has its binding before
// the version, as in "-sewn_16-v2". A plan with sheets on hand has its binding and then those, as
// in "-as_folded-alerce.117.pluma.40-v3".
import ./binding { Binding }
import ./catalog { Stock }
import ./job { Copies, Job, Margin, PageCount, PageSide, Percent, Press }
import ./layout { Fold }
import ./paper { SheetsOnHand }
import ./plan { Plan }

pub fn write_plan(plan: Plan) -> Text {
  job = plan.job
  size = "{job.width}.{job.height}.{job.pages}.{job.copies}"
  allowances = "{job.spoilage}.{job.trim}.{job.sheet_margin}"
  sections = if job.has_equal_sections { "equal" } else { "mixed" }
  folds = plan.folds.map((stock, fold) => "{stock.name}.{fold.name}").join(".")
  shortlist = plan.shortlist.map(stock => stock.name).join(".")
  "{size}.{allowances}-{job.press.name}-{sections}-{folds}-{shortlist}-{write_ending(plan)}"
}

// It's the oldest version that can hold the plan.
fn write_ending(plan: Plan) -> Text {
  binding = plan.job.binding
  on_hand = plan.on_hand.map((stock, sheets) => "{stock.name}.{sheets}").join(".")
  if not on_hand.is_empty() { return "{binding.name}-{on_hand}-v3" }
  if binding == :as_folded { "v1" } else { "{binding.name}-v2" }
}

// This is none if any part is wrong, since a guess could put a wrong quote before someone.
pub fn read_plan(text: Str) -> Plan? {
  parts = text.split('-').list()
  [numbers, press, sections, folds, shortlist, ..] = parts else return none
  (binding, on_hand) = try read_ending(parts[5..])
  var plan = Plan { job: try read_job(numbers, press, sections, binding) }

  for pair in items(folds).chunks(2) {
    [stock, fold] = pair else return none
    plan.folds[try Stock.from_name(stock)] = try Fold.from_name(fold)
  }

  for name in items(shortlist) { plan.shortlist.push(try Stock.from_name(name)) }

  for pair in items(on_hand).chunks(2) {
    [stock, sheets] = pair else return none
    plan.on_hand[try Stock.from_name(stock)] = try SheetsOnHand.of(try sheets.to_int())
  }

  plan
}

// The binding, and the part that lists the sheets on hand.
fn read_ending(ending: [Str]) -> (Binding, Str)? {
  match ending {
    ["v1"] => (Binding.as_folded, "")
    [name, "v2"] => (try Binding.from_name(name), "")
    [name, on_hand, "v3"] => (try Binding.from_name(name), on_hand)
    else => none
  }
}

fn read_job(numbers: Str, press: Str, sections: Str, binding: Binding) -> Job? {
  [width, height, pages, copies, spoilage, trim, sheet_margin] = items(numbers) else return none
  if sections is not ("equal" | "mixed") { return none }

  Job {
    width: try PageSide.of(try width.to_int()),
    height: try PageSide.of(try height.to_int()),
    pages: try PageCount.of(try pages.to_int()),
    copies: try Copies.of(try copies.to_int()),
    spoilage: try Percent.of(try spoilage.to_int()),
    trim: try Margin.of(try trim.to_int()),
    sheet_margin: try Margin.of(try sheet_margin.to_int()),
    press: try Press.from_name(press),
    binding,
    has_equal_sections: sections == "equal",
  }
}

fn items(part: Str) -> List<Str> {
  if part.is_empty() { [] } else { part.split('.').list() }
}

test "any plan reads back as it was written" (plan: Plan) {
  expect read_plan(write_plan(plan)) == plan
}

test "a link that is cut short anywhere is refused" (plan: Plan) {
  text = write_plan(plan)
  for length in 0..text.size { expect read_plan(text.first_bytes(length)) is none }
}

expect read_plan("135.205.82.300.10.5.10-full_sheet-mixed---v1") == Plan {}
expect read_plan("135.205.82.0.10.5.10-full_sheet-mixed---v1") is none
expect read_plan("135.205.82.300.10.5.10-full_sheet-mixed-alerce--v1") is none
expect read_plan("135.205.82.300.10.5.10-full_sheet-mixed--vellum-v1") is none
expect read_plan("135.205.82.300.10.5-full_sheet-mixed---v1") is none
expect read_plan("135.205.82.300.10.5.10-full_sheet-even---v1") is none
expect read_plan("135.205.82.300.10.5.10-full_sheet-mixed---v2") is none
expect read_plan("135.205.82.300.10.5.10-full_sheet-mixed---sewn_28-v2") is none
expect read_plan("135.205.82.300.10.5.10-full_sheet-mixed---stapled-v1") is none

// A round trip would still pass if the writer and the reader both changed, but bookmarks wouldn't.
test "a link that has been bookmarked keeps its meaning" {
  plan = read_plan("148.210.41.50.8.3.12-digital-equal-alerce.quarto-pluma.roneo-v1")
  expect plan?.job == Job {
    width: 148,
    height: 210,
    pages: 41,
    copies: 50,
    spoilage: 8,
    trim: 3,
    sheet_margin: 12,
    press: :digital,
    binding: :as_folded,
    has_equal_sections: true,
  }

  expect plan?.folds.get(:alerce) == Fold.quarto and plan?.shortlist == [Stock.pluma, Stock.roneo]
}

test "so does one to a sewn or a stapled book" {
  start = "135.205.82.300.10.5.10-full_sheet-mixed--pluma"
  expect read_plan("{start}-sewn_20-v2")
    == Plan { job: Job { binding: :sewn_20 }, shortlist: [:pluma] }
  expect read_plan("{start}-stapled-v2")?.job == Job { binding: :stapled }
}

test "so does one with sheets on hand" {
  plan = read_plan("135.205.82.300.10.5.10-full_sheet-mixed---sewn_32-alerce.117.pluma.10000-v3")
  expect plan?.job == Job { binding: :sewn_32 } and plan?.on_hand.size == 2
  expect plan?.on_hand.get(:alerce) == 117 and plan?.on_hand.get(:pluma) == 10_000
}

test "a link with a wrong count of sheets is refused" {
  on_hand = each("alerce.10001", "alerce.-1", "alerce.2.5", "alerce.many", "alerce", "vellum.5")
  expect read_plan("135.205.82.300.10.5.10-full_sheet-mixed---as_folded-{on_hand}-v3") is none
}

test "a plan whose sheets on hand are set back to none has its old link" {
  var plan = Plan {}
  plan.set_on_hand(:alerce, 117)
  expect write_plan(plan) == "135.205.82.300.10.5.10-full_sheet-mixed---as_folded-alerce.117-v3"
  plan.set_on_hand(:alerce, 0)
  expect write_plan(plan) == "135.205.82.300.10.5.10-full_sheet-mixed---v1"
}
