import test_tabs { BrowserTab, css, open_tab }
import ./helpers { Link, digits_of, open_link }

with test_tabs

test "the table has the filtered papers' figures, sorts them and opens their details" {
  tab = open_tab("/")
  tab.click("Table")
  tab.click("Gray")
  expect tab.texts(css("td strong")) == ["CLP 83,000", "CLP 209,400", "CLP 251,300"]
  tab.click("Sheets")
  expect tab.texts(css("tbody button")) == ["Roneo", "Camanchaca", "Neblina"]
  expect tab.texts(css("tbody tr > :nth-child(8)")) == ["2", "7", "6"]
  tab.type("Thickest spine", "45")
  expect tab.texts(css("tbody tr:has(button) > *"))
    == ["Roneo", "88%", "4.3 mm", "7", "2", "770", "35%", "2", "CLP 83,000"]
  tab.click("Roneo")
  expect tab.texts(css("dialog h2")) == ["Roneo"]
}

test "ticked papers stand side by side whatever the filters, with what each costs above the cheapest" {
  tab = open_tab("/")
  for paper in ["Alerce", "Pluma", "Ascensor"] { tab.click("Compare {paper}") }
  tab.click("Gray")
  tab.click("Compare (3)")
  expect tab.texts(css("h3")) == ["Pluma", "Ascensor", "Alerce"]
  expect tab.texts(css(".verdict"))
    == ["The cheapest of these", "CLP 32,000 more", "CLP 106,900 more"]
  expect tab.count(css("[data-stock=pluma] .blank")) == 6
  expect tab.count(css("[data-stock=ascensor] .piece")) == 3

  tab.click("Compare Pluma")
  expect tab.texts(css(".verdict")) == ["The cheapest of these", "CLP 74,900 more"]
  tab.click("Books")
  tab.click("Clear filters")
  expect tab.is_checked("Compare Alerce") and not tab.is_checked("Compare Pluma")
}

test "an empty comparison says how to fill it" {
  tab = open_tab("/")
  tab.click("Compare Pluma")
  tab.click("Compare Pluma")
  tab.click("Compare (0)")
  expect tab.has_text(css(".empty"), "Tick “Compare” on a few papers")
}

test "a ticked paper leaves the comparison while the page is too large for it" {
  tab = open_tab("/")
  tab.click("Compare Junco")
  tab.type("Page height", "440")
  expect tab.is_visible("Compare (0)")
  tab.type("Page height", "200")
  expect tab.is_visible("Compare (1)")
}

test "papers that tie in the table come cheapest first, even after the cards were put in another order" {
  tab = open_tab("/")
  tab.click("Gray")
  tab.type("Order", "Thickest first")
  tab.click("Table")

  // All three leave two pages blank.
  tab.click("Blank pages")
  expect tab.texts(css("td strong")) == ["CLP 83,000", "CLP 209,400", "CLP 251,300"]
}

// The digits in each cell of a column, counting columns from 1.
fn figures_in(tab: BrowserTab, column: Int) -> List<Int> {
  tab.texts(css("tbody tr:has(button) > :nth-child({column})"))
    .map(cell => digits_of(cell).to_int() else panic("no figure shows"))
}

test "each column of figures sorts either way and then by cost, whatever the cards' order" {
  set_time_limit(120s)
  tab = open_tab("/")
  tab.click("White")
  tab.click("Gray")
  tab.type("Order", each(tab.texts(css("[aria-label=Order] option"))))
  tab.click("Table")
  headings = tab.texts(css("thead th"))
  for column in 2..=headings.size {
    for sign in [1, -1] {
      tab.click(css("thead th:nth-child({column}) button"))
      (figures, costs) = (figures_in(tab, column), figures_in(tab, headings.size))
      rows = List.filled_by(costs.size, row => (sign * figures[row], costs[row]))
      expect rows.size == 9 and rows == rows.sorted()
    }
  }
}

test "on a laptop, the compared papers' names and figures are in sight, above their pictures" {
  set_time_limit(120s)
  tab = open_link(Link { shortlist: "ahuesado.alerce.pluma" })
  (width, height) = each((1400, 1000), (1280, 720))
  tab.resize(width, height)
  tab.click("Compare (3)")
  expect tab.texts(css("h3")) == ["Ahuesado", "Pluma", "Alerce"]
  expect tab.bounding_box(css("h1")).y >= 0.0 and not tab.overflows_horizontally(css(".lineup"))

  pictures = tab.bounding_boxes(css(".lineup .picture"))
  figures = tab.bounding_boxes(css(".lineup :is(.verdict, h3, dd, .cost, .packs)"))
  expect (pictures.size, figures.size) == (3 * 2, 3 * 8)
  for box in figures {
    foot = box.y + box.height
    expect foot <= F64(height) and pictures.all(picture => foot <= picture.y)
  }
}

// Inside a browser's usual margins, this is upright A4.
test "four compared papers are all printed, with nothing to scroll to" {
  set_time_limit(120s)
  tab = open_link(Link { shortlist: "roneo.ahuesado.bond_puerto.pluma" })
  tab.click("Compare (4)")
  tab.resize(718, 1046)
  tab.set_printing(true)
  expect tab.texts(css(".cost")) == ["CLP 83,000", "CLP 115,500", "CLP 119,800", "CLP 127,600"]
  expect tab.bounding_boxes(css(".paper-card")).all(card => card.x + card.width <= 718.0)
  expect not tab.overflows_horizontally(css("html, .lineup, .paper-card"))
}
