// What the browser keeps for a visit with no link, whichever tab or link each change is made in.
import test_tabs { BrowserTab, css, open_tab }
import ./helpers {
  Link, card, choose_fold, damage_warning, damaged_plan, give, open_copied_link, open_link,
  other_browser, partners_link, purchase, same_browser, tall_book, with_200,
  with_200_for_250_copies, with_none,
}
import ./rules/catalog { Stock }
import ./rules/link { read_plan }
import ./rules/paper { SheetsOnHand }
import ./rules/plan { Plan }

with test_tabs

const sewn_link = Link { binding: "sewn_16" }

// The book, the folds and the shortlist are those that were changed last.

test "two tabs keep their own runs, and a new visit starts from the latest" {
  (first, second) = (open_tab("/"), open_tab("/"))
  first.type("Pages", "48")
  second.type("Pages", "120")
  expect open_tab("/").value("Pages") == "120"
  first.reload()
  second.reload()
  expect (first.value("Pages"), second.value("Pages")) == ("48", "120")
}

test "looking at a partner's link doesn't replace the plan that the browser keeps" {
  own = open_tab("/")
  own.type("Pages", "48")
  own.click("Compare Pluma")
  own.close()
  open_link(partners_link).close()

  next_day = open_tab("/")
  expect next_day.value("Pages") == "48" and next_day.is_checked("Compare Pluma")
}

type Change = pages | shortlist | fold
type Look = sound_link | damaged_link | reload | browse | other_language

fn make_change(tab: BrowserTab, change: Change) {
  match change {
    :pages => tab.type("Pages", "8")
    :shortlist => tab.click("Compare Pluma")
    :fold => {
      tab.click("Pluma")
      tab.click(css("[data-pages='8']"))
    }
  }
}

fn take_look(tab: BrowserTab, look: Look) {
  match look {
    :sound_link => tab.visit(partners_link.address())
    :damaged_link => tab.visit("/?plan={damaged_plan}")
    :reload => tab.reload()
    :browse => for control in ["Gray", "Table", "Roneo", "Close"] { tab.click(control) }
    :other_language => tab.click("Español")
  }
}

test "a new visit has the plan that was changed last, whatever has been looked at since" {
  set_time_limit(120s)
  (older, working) = (open_tab("/"), open_link(Link { copies: 50 }))
  unchanged = working.address()
  make_change(working, each(Change.all))
  changed = working.address()
  expect changed != unchanged
  working.close()

  for look in Look.all {
    take_look(older, look)
    visit = open_tab("/")
    expect (look, visit.address()) == (look, changed)
    visit.close()
  }
}

test "a damaged link gives way to the kept plan, and says so" {
  tab = open_tab("/")
  tab.type("Copies", "250")
  give(tab, "Ahuesado", "200")
  tab.visit("/?plan={damaged_plan}")
  expect tab.is_visible(damage_warning) and tab.value("Copies") == "250"
  expect purchase(tab, "ahuesado") == with_200_for_250_copies
}

test "a damaged kept plan gives way to the first book, with no warning" {
  open_tab("/").store(:local, "plan", damaged_plan)
  visit = open_tab("/")
  expect visit.value("Copies") == "300" and purchase(visit, "ahuesado") == with_none
  expect not visit.is_visible(damage_warning) and visit.count(css(".corrections, .on-hand")) == 0
}

// Each paper has one count, which only an entry for that paper changes.

test "the sheets on hand outlast a job that leaves their paper out, a reload and a link" {
  set_time_limit(120s)
  tab = open_tab("/")
  give(tab, "Alerce", "117")
  tab.type("Binding", "Stapled")
  expect purchase(tab, "alerce").is_empty()
  if each(false, true) { tab.reload() }
  tab.type("Binding", "Sewn in 32s")
  tab.type("Copies", "200")

  figures: List<Text> = ["117 on hand", "578", "CLP 134,000", "4 packs of 125"]
  expect purchase(tab, "alerce") == figures
  tab.reload()
  expect purchase(tab, "alerce") == figures and purchase(open_tab("/"), "alerce") == figures
  expect purchase(open_copied_link(tab, other_browser), "alerce") == figures
  tab.click("Español")
  expect purchase(tab, "alerce") == ["117 guardados", "578", "$134.000", "4 paquetes de 125"]
}

test "an old link has none on hand, and looking at it leaves those of the kept plan" {
  tab = open_tab("/")
  give(tab, "Ahuesado", "200")
  tab.visit(sewn_link.address())
  expect purchase(tab, "ahuesado") == with_none
  tab.click("Ahuesado")
  expect tab.value("Sheets on hand") == "0"
  tab.focus("Sheets on hand")
  tab.click("Close")

  tab.visit("/")
  expect purchase(tab, "ahuesado") == with_200
}

test "a plan that was kept before there were sheets on hand has none" {
  open_tab("/").store(:local, "plan", "135.205.82.600.10.5.10-full_sheet-mixed---v1")
  expect purchase(open_tab("/"), "ahuesado") == ["1,386", "CLP 231,000", "6 packs of 250"]
}

test "a tick in an older tab is kept, and so is the count that another tab entered" {
  (older, counting) = (open_tab("/"), open_tab("/"))
  give(counting, "Ahuesado", "200")
  counting.close()
  older.click("Compare Pluma")
  expect purchase(older, "ahuesado") == with_none

  visit = open_tab("/")
  expect visit.is_checked("Compare Pluma") and purchase(visit, "ahuesado") == with_200
}

test "a count that's entered on an old link joins those that are kept, and the link has its own" {
  tab = open_tab("/")
  give(tab, "Ahuesado", "200")
  tab.visit(sewn_link.address())
  give(tab, "Alerce", "117")
  expect purchase(tab, "ahuesado") == with_none
    and purchase(open_copied_link(tab, same_browser), "ahuesado") == with_none

  visit = open_tab("/")
  expect visit.value("Binding") == "sewn_16" and purchase(visit, "ahuesado") == with_200
  expect purchase(visit, "alerce") == ["117 on hand", "867", "CLP 201,000", "6 packs of 125"]
}

test "sheets that have been used don't come back by a link that still has them" {
  tab = open_tab("/")
  give(tab, "Ahuesado", "200")
  link = tab.address()
  give(tab, "Ahuesado", "")
  tab.visit(link)
  tab.click("Compare Roneo")
  expect purchase(tab, "ahuesado") == with_200

  visit = open_tab("/")
  expect visit.is_checked("Compare Roneo") and purchase(visit, "ahuesado") == with_none
}

test "an entry is kept even if its tab already had that count" {
  give(open_tab("/"), "Ahuesado", "200")
  give(open_link(sewn_link), "Ahuesado", each("0", ""))
  expect purchase(open_tab("/"), "ahuesado") == with_none
}

test "the counts in a plan that an earlier version kept outlast a change on a link" {
  kept = "135.205.82.250.10.5.10-full_sheet-mixed---as_folded-ahuesado.200-v3"
  open_tab("/").store(:local, "plan", kept)
  expect purchase(open_tab("/"), "ahuesado") == with_200_for_250_copies
  open_link(sewn_link).click("Compare Pluma")
  expect purchase(open_tab("/"), "ahuesado") == with_200
}

// An entry that ends up refused is taken back.

test "the catalog and the kept plan have the last good number, and not the start of a refused one" {
  tab = open_tab("/")
  tab.type("Copies", "500")
  tab.press("enter")
  tab.type("Copies", "1.000")
  tab.type("Pages", "48")
  summary = "500 copies of 48 pages, 135 × 205 mm"
  expect tab.is_visible(summary) and open_tab("/").is_visible(summary)
}

test "the start of a refused entry is never kept, however the paper is left" {
  tab = open_tab("/")
  tab.click("Ahuesado")
  tab.type("Sheets on hand", "200")
  tab.press("enter")
  for typed in ["", "1", "10", "100", "1000", "10001"] { tab.type("Sheets on hand", typed) }

  if each(true, false) { tab.press("escape") } else { tab.reload() }
  expect purchase(tab, "ahuesado") == with_200 and purchase(open_tab("/"), "ahuesado") == with_200
}

fn slip_after_leaving(tab: BrowserTab, field: Str, entry: Str) {
  tab.type(field, entry)
  tab.press("tab")
  tab.focus(field)
  tab.press("end")
  tab.press("x")
  expect tab.value(field) == "{entry}x"
}

test "leaving a field ends its edit, so a later slip there goes back to the number that was left" {
  tab = open_tab("/")
  slip_after_leaving(tab, "Copies", "250")
  tab.click("Ahuesado")
  slip_after_leaving(tab, "Sheets on hand", "200")
  expect tab.texts(css("dialog .corrections strong")) == ["Correct Copies and Sheets on hand."]
  tab.click("Close")

  for shown in [tab, open_tab("/")] {
    expect shown.is_visible("250 copies of 82 pages, 135 × 205 mm")
    expect purchase(shown, "ahuesado") == with_200_for_250_copies
  }
}

test "other changes are kept while an entry stays refused, and that entry isn't" {
  tab = open_tab("/")
  tab.type("Copies", "1.000")
  tab.click("Compare Pluma")
  give(tab, "Ahuesado", "200")
  expect tab.value("Copies") == "1.000" and tab.is_disabled("Copy link")

  visit = open_tab("/")
  expect visit.value("Copies") == "300" and visit.count(css(".corrections")) == 0
  expect visit.is_checked("Compare Pluma") and purchase(visit, "ahuesado") == with_200
}

// A browser that keeps 250 copies and 200 sheets of Ahuesado, and is now on someone's link.
fn open_sewn_link() -> BrowserTab {
  tab = open_tab("/")
  tab.type("Copies", "250")
  give(tab, "Ahuesado", "200")
  tab.visit(sewn_link.address())
  tab
}

test "a refused entry on a link leaves the kept plan as it was" {
  tab = open_sewn_link()
  if each(true, false) {
    give(tab, "Ahuesado", each("2.5", "10001"))
  } else {
    tab.type("Copies", "1.000")
  }

  tab.close()

  visit = open_tab("/")
  expect (visit.value("Copies"), visit.value("Binding")) == ("250", "as_folded")
  expect purchase(visit, "ahuesado") == with_200_for_250_copies
}

test "each of the job's fields is kept at once, and taken back if it ends up refused or empty" {
  tab = open_link(sewn_link)
  field =
    each("Page width", "Page height", "Pages", "Copies", "Spoilage", "Page trim", "Sheet trim")
  entry = if field.ends_with("trim") { "20" } else { "60" }
  for refused in ["{entry}x", ""] {
    tab.type(field, entry)
    expect open_tab("/").value(field) == entry
    tab.type(field, refused)
    expect tab.stored_keys(:local).is_empty()
  }
}

test "a refusal doesn't take back an earlier entry, even one that left the field as it found it" {
  tab = open_link(Link { binding: "sewn_16", on_hand: "ahuesado.200" })
  tab.click("Ahuesado")
  tab.type("Sheets on hand", "200")
  if each(true, false) {
    tab.press("enter")
  } else {
    tab.press("escape")
    tab.click("Ahuesado")
  }

  tab.type("Sheets on hand", "2.5")
  expect purchase(open_tab("/"), "ahuesado") == with_200
}

// Chromium's Undo can change one of the job's fields without giving it the focus.
test "Undo in another field doesn't take back a count whose paper was closed by Escape" {
  set_time_limit(120s)
  tab = open_tab("/")

  // Asking for a size moves this test to Chromium.
  _ = tab.bounding_box("Copies")
  tab.type("Copies", "300x")
  tab.click("Ahuesado")
  tab.type("Sheets on hand", "200")
  tab.press("escape")
  tab.press("ctrl+z")
  expect tab.value("Copies") != "300x"
  expect card(open_tab("/"), "ahuesado", [:on_hand]) == ["200 on hand"]
}

test "a refusal doesn't take back what another tab has changed since the edit began" {
  set_time_limit(120s)
  (typing, other) = (open_sewn_link(), open_tab("/"))
  typing.click("Ahuesado")
  typing.type("Sheets on hand", "2")
  (paper, sheets) = each(("Alerce", "ahuesado.200.alerce.117"), ("Ahuesado", "ahuesado.117"))
  give(other, paper, "117")
  for key in each(".", "0.").chars { typing.press("{key}") }

  expect typing.attribute("Sheets on hand", "aria-invalid") == "true"
  expect open_tab("/").address() == Link { copies: 250, on_hand: sheets }.address()
}

// The rest of this file checks all three rules together, against a model.

table Counted | stock: Stock {
  ascensor    | :ascensor
  roneo       | :roneo
}

table Entry | text: Str | sheets: SheetsOnHand {
  empty     | ""        | 0
  zero      | "0"       | 0
  linked    | "40"      | 40
  other     | "7"       | 7
}

// Every field refuses these, and all but the last begin with a number that most fields accept.
table Slip  | text: Str {
  point     | "25.0"
  letter    | "7x"
  too_large | "10001"
  word      | "many"
}

table Number | label: Str {
  pages      | "Pages"
  copies     | "Copies"
  trim       | "Page trim"
}

type Act =
  | look
  | reload
  | tick
  | fold
  | equal_sections
  | copies
  | count(Counted, Entry)
  | refused_count(Counted, Slip)
  | refused_number(Number, Slip)

data Move { is_on_link: Bool, act: Act }
type Moves = List<Move> where it.size <= 6

fn plan_of(tab: BrowserTab) -> Plan {
  read_plan(tab.address().cut('=').1 else "") else panic("every address has a plan")
}

fn perform(tab: BrowserTab, act: Act) {
  match act {
    :look => {
      tab.click("Roneo")
      tab.focus("Sheets on hand")
      tab.click("Close")
    }
    :reload => tab.reload()
    :tick => tab.click("Compare Roneo")
    :fold => choose_fold(tab, "Roneo", 4)
    :equal_sections => tab.click("Keep all sections equal")
    :copies => enter(tab, "Copies", "25")
    :count(paper, entry) => give(tab, paper.stock.title, entry.text)
    :refused_count(paper, slip) => give(tab, paper.stock.title, slip.text)
    :refused_number(number, slip) => enter(tab, number.label, slip.text)
  }
}

fn enter(tab: BrowserTab, field: Str, entry: Str) {
  tab.type(field, entry)
  tab.press("enter")
}

test "the browser keeps each paper's last entry, and the rest of the plan that was changed last" (
  moves: Moves,
) {
  set_time_limit(300s)
  linked = open_link(Link {
    ..tall_book,
    binding: "sewn_16",
    shortlist: "alameda",
    on_hand: "ascensor.40.pluma.5",
  })

  linked.store(:local, "plan", Link { ..tall_book, on_hand: "roneo.9.alerce.117" }.text())
  own = open_tab("/")

  var expected = plan_of(own)
  for Move { is_on_link, act } in moves {
    (tab, other) = if is_on_link { (linked, own) } else { (own, linked) }
    (before, others_plan) = (plan_of(tab), plan_of(other))
    perform(tab, act)
    if act is :refused_count(_, _) | :refused_number(_, _) { expect plan_of(tab) == before }
    if plan_of(tab) != before or act is :copies | :count(_, _) {
      expected = Plan { ..plan_of(tab), on_hand: expected.on_hand }
    }

    var own_counts = before
    if act is :count(paper, entry) {
      expected.set_on_hand(paper.stock, entry.sheets)
      own_counts.set_on_hand(paper.stock, entry.sheets)
    }

    expect plan_of(tab).on_hand == own_counts.on_hand and plan_of(other) == others_plan
    expect read_plan(tab.stored(:local, "plan") else "") == expected
  }

  expect plan_of(open_tab("/")) == expected
}
