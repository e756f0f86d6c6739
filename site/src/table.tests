// The Table view: its order, and that no column is cut off. figures.tests checks each row's
// figures.
import test_tabs { BrowserTab, css, open_tab }
import ./helpers { Link, choose_fold, digits_of, largest_job, open_link }

with test_tabs

test "the table has the filtered papers' figures, sorts them and opens their details" {
  tab = open_tab("/")
  tab.click("Table")
  tab.click("Gray")
  expect tab.texts(css("td strong")) == ["CLP 83,000", "CLP 209,400", "CLP 251,300"]
  tab.click("Sheets")
  expect tab.texts(css("tbody button")) == ["Roneo", "Camanchaca", "Neblina"]
  expect tab.texts(css("tbody tr > :nth-child(8)")) == ["2", "7", "6"]
  tab.type("Thickest spine", "45")
  expect tab.texts(css("tbody tr:has(button) > *"))
    == ["Roneo", "88%", "4.3 mm", "7", "2", "770", "35%", "2", "CLP 83,000"]
  tab.click("Roneo")
  expect tab.texts(css("dialog h2")) == ["Roneo"]
}

test "papers that tie in the table come cheapest first, even after the cards were put in another order" {
  tab = open_tab("/")
  tab.click("Gray")
  tab.type("Order", "Thickest first")
  tab.click("Table")

  // All three leave two pages blank.
  tab.click("Blank pages")
  expect tab.texts(css("td strong")) == ["CLP 83,000", "CLP 209,400", "CLP 251,300"]
}

// The digits in each cell of a column, counting columns from 1.
fn figures_in(tab: BrowserTab, column: Int) -> List<Int> {
  tab.texts(css("tbody tr:has(button) > :nth-child({column})"))
    .map(cell => digits_of(cell).to_int() else panic("no figure shows"))
}

test "each column of figures sorts either way and then by cost, whatever the cards' order" {
  set_time_limit(120s)
  tab = open_tab("/")
  tab.click("White")
  tab.click("Gray")
  tab.type("Order", each(tab.texts(css("[aria-label=Order] option"))))
  tab.click("Table")
  headings = tab.texts(css("thead th"))
  for column in 2..=headings.size {
    for sign in [1, -1] {
      tab.click(css("thead th:nth-child({column}) button"))
      (figures, costs) = (figures_in(tab, column), figures_in(tab, headings.size))
      rows = List.filled_by(costs.size, row => (sign * figures[row], costs[row]))
      expect rows.size == 9 and rows == rows.sorted()
    }
  }
}

test "no column of the table is cut off on a laptop" {
  set_time_limit(120s)
  tab = open_tab("/")
  tab.resize(1280, 800)
  tab.click("Table")
  expect not tab.overflows_horizontally(css(".ledger"))

  choose_fold(tab, "Miel de Ulmo", 4)
  expect tab.is_visible("Your fold") and not tab.overflows_horizontally(css(".ledger"))
}

// What's left of a window 1280 px wide beside the widest of the usual scroll bars.
const laptop_width = 1280 - 17

test "nor is Trapo's cost in Spanish, beside the window's scroll bar" {
  set_time_limit(120s)
  (pages, copies, cost) = each((82, 300, "$1.029.300"), (800, 10_000, "$321.207.300"))
  tab = open_link(Link { pages, copies }, language: "es-CL")
  tab.resize(laptop_width, 800)
  tab.click("Tabla")
  (figure, ledger) =
    (tab.bounding_box(css("td strong", text: cost)), tab.bounding_box(css(".ledger")))
  expect figure.x + figure.width <= ledger.x + ledger.width
  expect not tab.overflows_horizontally(css(".ledger"))
}

// At one folio to a sheet, the longest run has as many digits in each column as any job can. The
// longest names have a chosen fold and the most sheets on hand below them.
test "the widest table shows every cell in full from a laptop's width up" {
  set_time_limit(120s)
  (language, view_name) = each(("en", "Table"), ("es-CL", "Tabla"))
  link = Link {
    ..largest_job,
    width: 170,
    height: 300,
    folds: "camanchaca.folio.ulmo.folio",
    on_hand: "camanchaca.10000.ulmo.10000",
  }

  tab = open_link(link, language: language)
  tab.click(view_name)
  expect tab.texts(css("td")).any(cell => cell.replace(",", ".") == "4.000.000")
  expect tab.count(css("tbody button")) == 21 and tab.count(css(".chosen")) > 0

  for width in [laptop_width, 1366, 1920] {
    tab.resize(width, 800)
    expect (width, tab.overflows_horizontally(css("html, .ledger, td"))) == (width, false)
    ledger = tab.bounding_box(css(".ledger"))
    for cell in tab.bounding_boxes(css("th, td")) {
      expect ledger.x <= cell.x and cell.x + cell.width <= ledger.x + ledger.width
    }
  }
}
