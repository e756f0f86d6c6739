import test_tabs { css, open_tab, role }
import ./rules/catalog { Stock }
import ./rules/job { Job }
import ./rules/layout { Fold }
import ./rules/link { write_plan }
import ./rules/model
import ./rules/plan { Plan }

with test_tabs

test "a chosen fold that takes another pack is marked in the table and on the workshop's sheet" {
  set_time_limit(120s)
  tab = open_tab("/")
  tab.click("Table")
  tab.click("Ahuesado")
  tab.click(css("[data-pages='16']"))
  tab.click("Close")

  // The best buy takes three packs.
  expect tab.texts(css("tbody tr", showing: "Ahuesado"))
    == ["Ahuesado Your fold 90% 4.5 mm 6 2 858 52% 4 CLP 154,000"]

  tab.click("Ahuesado")
  tab.set_printing(true)
  expect tab.has_text(css("dialog"), "Your fold")
}

fn differs_from_best_buy(plan: Plan, stock: Stock) -> Bool {
  fold = plan.folds.get(stock) else return false
  chosen = model.best_in_sections_of(fold.pages, plan.job, stock.paper) else return false
  chosen != model.best_buy(plan.job, stock.paper)
}

// Across the catalog, one fold is the best buy on some papers, worse on some and refused on others.
test "every view marks just the books that aren't the best buy" {
  set_time_limit(120s)
  fold = each(Fold.all)
  plan = Plan {
    job: Job { pages: 40, copies: 100 },
    folds: Map.of(Stock.all, stock => (stock, fold)),
    shortlist: Stock.all,
  }

  marked = Stock.all.filter(stock => differs_from_best_buy(plan, stock))

  tab = open_tab("/?plan={write_plan(plan)}")
  for view_name in tab.texts(role(:tab)) {
    tab.click(view_name)
    found = tab.texts(css("main :is(li, tr):has(.chosen) button"))
    expect (view_name, found.sorted())
      == (view_name, marked.map(stock => Text(stock.title)).sorted())
  }

  tab.click("Table")
  for stock in [Stock.ahuesado, :alerce, :alpaca] {
    tab.click(stock.title)
    expect tab.has_text(css("dialog"), "Your fold") == marked.has(stock)
    tab.click("Close")
  }
}
