// Choosing a fold, and the mark on a book that isn't the best buy.
import test_tabs { BrowserTab, css, open_tab, role }
import ./helpers { Link, card, choose_fold, open_link, other_browser }
import ./rules/catalog { Stock }
import ./rules/job { Job }
import ./rules/layout { Fold }
import ./rules/link { write_plan }
import ./rules/model
import ./rules/plan { Plan }

with test_tabs

test "a chosen fold that takes another pack is marked in the table and on the workshop's sheet" {
  set_time_limit(120s)
  tab = open_tab("/")
  tab.click("Table")
  choose_fold(tab, "Ahuesado", 16)

  // The best buy takes three packs.
  expect tab.texts(css("tbody tr", showing: "Ahuesado"))
    == ["Ahuesado Your fold 90% 4.5 mm 6 2 858 52% 4 CLP 154,000"]

  tab.click("Ahuesado")
  tab.set_printing(true)
  expect tab.has_text(css("dialog"), "Your fold")
}

fn differs_from_best_buy(plan: Plan, stock: Stock) -> Bool {
  fold = plan.folds.get(stock) else return false
  chosen = model.best_in_pieces_of(fold.pages, plan.job, stock.paper) else return false
  chosen != model.best_buy(plan.job, stock.paper)
}

// Across the catalog, one fold is the best buy on some papers, worse on some and refused on others.
test "every view marks just the books that aren't the best buy" {
  set_time_limit(120s)
  fold = each(Fold.all)
  plan = Plan {
    job: Job { pages: 40, copies: 100 },
    folds: Map.of(Stock.all, stock => (stock, fold)),
    shortlist: Stock.all,
  }

  marked = Stock.all.filter(stock => differs_from_best_buy(plan, stock))

  tab = open_tab("/?plan={write_plan(plan)}")
  for view_name in tab.texts(role(:tab)) {
    tab.click(view_name)
    found = tab.texts(css("main :is(li, tr):has(.chosen) button"))
    expect (view_name, found.sorted())
      == (view_name, marked.map(stock => Text(stock.title)).sorted())
  }

  tab.click("Table")
  for stock in [Stock.ahuesado, :alerce, :alpaca] {
    tab.click(stock.title)
    expect tab.has_text(css("dialog"), "Your fold") == marked.has(stock)
    tab.click("Close")
  }
}

fn bond_puerto(tab: BrowserTab) -> List<Text> {
  card(tab, "bond_puerto", [:mark, :sections, :sheets, :cost, :packs])
}

test "the best buy's fold is kept once it's pressed, through more copies, a reload and a link" {
  tab = open_tab("/")
  tab.click("Bond Puerto")
  expect not tab.is_visible("Follow the best buy")
  tab.click(css("[data-pages='32']"))
  expect tab.is_visible("Follow the best buy")
  tab.click("Close")
  expect bond_puerto(tab) == ["2 × 32 + 24", "990", "CLP 119,800", "2 packs of 500"]
  expect open_tab("/").address().contains("bond_puerto.sextodecimo")

  tab.type("Copies", "400")
  kept: List<Text> = ["Your fold", "2 × 32 + 24", "1,320", "CLP 179,700", "3 packs of 500"]
  expect bond_puerto(tab) == kept
  tab.reload()
  expect bond_puerto(tab) == kept
  expect bond_puerto(open_tab(tab.address(), browser: other_browser)) == kept

  tab.click("Bond Puerto")
  tab.click("Follow the best buy")
  expect not tab.is_visible("Follow the best buy")
  tab.press("escape")
  expect tab.count(css("dialog")) == 0
  expect bond_puerto(tab) == ["21 × 4", "924", "CLP 119,800", "2 packs of 500"]
  expect bond_puerto(open_tab("/")) == bond_puerto(tab)
}

test "a fold that the press rules out can still be cleared, and otherwise comes back" {
  tab = open_tab("/")
  choose_fold(tab, "Bond Puerto", 32)
  tab.type("Press", "Digital, 330 × 480 mm")
  expect bond_puerto(tab)[..2] == ["10 × 8 + 4", "858"]
  tab.click("Bond Puerto")
  expect tab.is_enabled("Follow the best buy")
  tab.click("Close")

  tab.type("Press", "Large offset, 800 × 1200 mm")
  tab.type("Copies", "400")
  expect bond_puerto(tab)[..2] == ["Your fold", "2 × 32 + 24"]
}

test "following the best buy clears that paper's choice alone, and its button doesn't print" {
  set_time_limit(120s)
  link = Link { press: "digital", folds: "roneo.octavo.pluma.folio", shortlist: "roneo" }
  tab = open_link(link, language: "es-CL")
  button = "Seguir el plegado que conviene"
  tab.click("Roneo")
  tab.set_printing(true)
  expect not tab.is_visible(button)
  tab.set_printing(false)
  tab.press_in(button, "enter")
  cleared = Link { ..link, folds: "pluma.folio" }
  expect tab.address().ends_with("plan={cleared.text()}")

  // The button has gone, and the keyboard is still in the open paper.
  expect tab.count(css("dialog:focus-within")) == 1
}
