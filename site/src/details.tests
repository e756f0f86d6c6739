// The open paper: its folds, its sums and its order.
import test_tabs { css, open_tab }
import ./helpers { Link, open_link, purchase }

with test_tabs

test "a paper's details work from the pages to the packs" {
  tab = open_tab("/")
  tab.click("Alerce")
  expect tab.texts(css("dialog section :is(p, strong, .shares li)")) == [
    "6 sections hold 84 pages, with 2 left blank at the end.",
    "63% in books",
    "7% spoilage",
    "30% trim and offcuts",
    "Print 330 of each section: 300 for the run and 30 for spoilage.",
    "16 pages, on a piece of 430 × 560 mm",
    "5 × 330 = 1,650 pieces. At 2 to a sheet, that is 825 sheets.",
    "4 pages, on a piece of 215 × 280 mm",
    "1 × 330 = 330 pieces. At 8 to a sheet, that is 42 sheets.",
    "For 867 sheets, buy 7 packs of 125 at CLP 33,500. That leaves 8 sheets over.",
    "With these folds, the same packs would cover 302 copies.",
    "CLP 234,500",
  ]
  expect tab.texts(css(".total span")) == ["CLP 782 a copy"] and tab.is_visible("The waste: 37%")
  expect tab.is_visible("150 µm a leaf · 116 g a book")
}

test "the details draw each section, blank page, piece and pack" {
  tab = open_tab("/")
  tab.click("Alerce")
  expect (tab.count(css(".gathering")), tab.count(css(".gathering i"))) == (6, 84)
  expect (tab.count(css(".blank")), tab.count(css(".gathering:last-child .blank"))) == (2, 2)
  expect tab.count(css(".cuts figure:first-child .piece")) == 2
  expect tab.count(css(".cuts figure:last-child .piece")) == 8
  expect tab.attribute(css(".usage .in-books"), "style") == "width: 63%;"
  expect tab.attribute(css(".usage .spoiled"), "style") == "width: 7%;"
  expect tab.attribute(css(".usage .offcuts"), "style") == "width: 30%;"

  // The last pack gives 117 of its 125 sheets.
  expect tab.count(css(".pack")) == 7
  expect tab.attribute(css(".pack:last-child i"), "style") == "width: 93%;"
}

test "one copy, page, section, sheet or pack is in the singular, and no blank page is none" {
  tab = open_tab("/")
  tab.type("Pages", "1")
  tab.type("Copies", "1")
  expect tab.texts(css("main h2")) == ["1 copy of 1 page, 135 × 205 mm"]
  tab.click("Ahuesado")
  expect tab.is_visible("1 section holds 4 pages, with 3 left blank at the end.")
  expect tab.texts(css("dialog section:has(.total) > p"))[0]
    == "For 1 sheet, buy 1 pack of 250 at CLP 38,500. That leaves 249 sheets over."
  tab.click("Close")

  tab.type("Pages", "4")
  tab.click("Ahuesado")
  expect tab.is_visible("1 section holds 4 pages, with none left blank.")
}

test "up to 60 packs are drawn, and above that none is" {
  (copies, sheets, cost, packs, drawn) = each(
    ("389", "2,996", "CLP 1,314,000", "60 packs of 50", 60),
    ("390", "3,003", "CLP 1,335,900", "61 packs of 50", 0),
  )
  tab = open_tab("/")
  tab.type("Copies", copies)
  expect purchase(tab, "trapo") == [sheets, cost, packs]
  tab.click("Trapo")
  expect tab.texts(css(".total strong")) == [cost] and tab.count(css(".pack")) == drawn
}

test "the details close by their button or by Escape" {
  tab = open_tab("/")
  tab.click("Alerce")
  tab.click("Close")
  tab.click("Trapo")
  expect tab.texts(css("dialog h2")) == ["Trapo"]
  tab.press("escape")
  expect tab.count(css("dialog")) == 0
}

test "each fold has its quote, or the reason that it can't be used" {
  tab = open_tab("/")
  tab.type("Press", "Small offset, 520 × 740 mm")
  tab.click("Ascensor")
  expect tab.texts(css(".fold small")) == [
    "770 sheets, 2 blank pages",
    "1,137 sheets, 2 blank pages",
    "770 sheets, 2 blank pages",
    "1,687 sheets, 2 blank pages",
    "Too large for your press",
    "Fits only against the grain",
  ]
  expect tab.texts(css(".fold .price"))
    == ["CLP 159,600", "CLP 199,500", "CLP 159,600", "CLP 279,300"]
  expect tab.count(css(".fold:disabled")) == 2
  expect tab.count(css("[data-pages='12'][aria-pressed=true] .best")) == 1

  tab.click("Close")
  tab.click("Alpaca")
  expect tab.texts(css("[data-pages='8'] small")) == ["Too many folds for a paper this heavy"]
  tab.click("Close")
  tab.click("Junco")
  expect tab.texts(css("[data-pages='32'] small")) == ["Larger than this sheet"]
}

test "a chosen fold changes the card and the order that is copied" {
  tab = open_tab("/")
  tab.click("Ahuesado")
  tab.click(css("[data-pages='16']"))
  tab.click("Copy the order")
  expect tab.copied() == """
    Papelera Cerro Arriba, Valparaíso
    Ahuesado, 80 g/m², 77 × 110 cm, long grain
    4 packs of 250 sheets: CLP\u{a0}154,000
    For 300 copies of 82 pages, 135 × 205 mm
    """
  tab.click("Close")
  expect tab.texts(css("[data-stock=ahuesado] :is(.chosen, dd, .cost)"))
    == ["Your fold", "5 × 16 + 4", "2", "858", "52%", "CLP 154,000"]

  tab.type("Press", "Digital, 330 × 480 mm")
  expect tab.texts(css("[data-stock=ahuesado] :is(.chosen, .cost)")) == ["CLP 115,500"]
}

test "going back to the best buy lets the paper follow the job again" {
  tab = open_tab("/")
  tab.click("Ahuesado")
  tab.click(css("[data-pages='16']"))
  tab.click("Follow the best buy")
  tab.click("Close")
  tab.type("Copies", "50")
  expect tab.texts(css("[data-stock=ahuesado] dd"))[0] == "2 × 32 + 24"
}

test "each fold has its own count of blank pages" {
  tab = open_tab("/")
  tab.click("Keep all sections equal")
  tab.click("Pluma")
  expect tab.texts(css(".fold small"))[..4] == [
    "867 sheets, 2 blank pages",
    "908 sheets, 6 blank pages",
    "1,155 sheets, 2 blank pages",
    "990 sheets, 14 blank pages",
  ]
}

test "the longest run is said to be for these folds, since others can get more from the packs" {
  tab = open_tab("/")
  tab.type("Copies", "432")
  expect tab.texts(css("[data-stock=bond_puerto] .packs")) == ["2 packs of 500"]

  tab.type("Copies", "300")
  tab.click("Bond Puerto")
  expect tab.texts(css("dialog section:has(.total) > p")) == [
    "For 990 sheets, buy 2 packs of 500 at CLP 59,900. That leaves 10 sheets over.",
    "With these folds, the same packs would cover 302 copies.",
  ]
}

test "the open paper and its printed sheet give both trims and the press" {
  set_time_limit(120s)
  tab = open_tab("/")
  tab.type("Page trim", "7")
  tab.type("Sheet trim", "12")
  tab.type("Press", "Small offset, 520 × 740 mm")
  tab.click("Alerce")
  for is_printing in [false, true] {
    tab.set_printing(is_printing)
    expect tab.texts(css(".setup li, .cuts strong")) == [
      "Page trim: 7 mm at the head, foot and fore edge.",
      "Sheet trim: 12 mm on all four sides.",
      "Press: Small offset, 520 × 740 mm.",
      "16 pages, on a piece of 438 × 568 mm",
      "4 pages, on a piece of 219 × 284 mm",
    ]
  }
}

test "folds are to be slit just when there's no page trim and a piece has more than four pages" {
  set_time_limit(120s)
  tab = open_tab("/")
  for (trim, paper, pieces, is_closed) in [
    ("0", "Alerce", "5 × 16 + 4", true),
    ("0", "Alpaca", "21 × 4", false),
    ("1", "Alerce", "5 × 16 + 4", false),
    ("1", "Alpaca", "21 × 4", false),
  ] {
    tab.type("Page trim", trim)
    expect tab.has_text(css(".paper-card", showing: paper), pieces)
    tab.click(paper)
    for is_printing in [true, false] {
      tab.set_printing(is_printing)
      expect tab.is_visible("The folds stay closed, and must be slit by hand.") == is_closed
    }

    tab.click("Close")
  }
}

test "with no page trim, every fold but the smallest is to be slit, even in a book of one piece" {
  tab = open_link(Link { width: 110, height: 170, pages: each(3, 82), trim: 0 })
  tab.click("Ahuesado")
  for pages in [4, 8, 12, 16, 24, 32] {
    tab.click(css("[data-pages='{pages}']"))
    expect tab.has_text(css("dialog"), "must be slit") == (pages != 4)
  }
}
