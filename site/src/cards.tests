// The cards of the Books view, on worked examples.
import test_tabs { css, open_tab }

with test_tabs

test "each card has the figures for its paper" {
  // 330 copies of 21 folios, at ten to a sheet, are 693 sheets. 42 leaves of 0.108 mm are 4.5 mm.
  tab = open_tab("/")
  expect tab.texts(css("[data-stock=ahuesado] dd")) == ["21 × 4", "2", "693", "41%"]
  expect tab.texts(css("[data-stock=ahuesado] :is(.spine, .qualities, .cost, .packs)"))
    == ["4.5 mm", "Ivory · 80 g/m² · 90% opaque", "CLP 115,500", "3 packs of 250"]
}

test "the cards follow the book as it is typed" {
  // Pieces of 620 × 720 mm come one to a sheet, and 110 copies need two each.
  tab = open_tab("/")
  for (field, entry) in [
    ("Page width", "150"), ("Page height", "170"), ("Pages", "61"), ("Copies", "100"),
  ] {
    tab.type(field, entry)
  }

  expect tab.is_visible("100 copies of 61 pages, 150 × 170 mm")
  expect tab.texts(css("[data-stock=ahuesado] dd")) == ["2 × 32", "3", "220", "56%"]
  expect tab.texts(css("[data-stock=ahuesado] :is(.cost, .packs)"))
    == ["CLP 38,500", "1 pack of 250"]
}

test "each of the workshop's settings changes the quote" {
  tab = open_tab("/")
  figures = css("[data-stock=bond_puerto] dd")
  expect tab.texts(figures)[..3] == ["2 × 32 + 24", "6", "990"]
  tab.click("Keep all sections equal")
  expect tab.texts(figures)[..3] == ["3 × 32", "14", "990"]
  tab.type("Spoilage", "5")
  expect tab.texts(figures)[..3] == ["3 × 32", "14", "945"]
  tab.type("Press", "Digital, 330 × 480 mm")
  expect tab.texts(figures)[..3] == ["11 × 8", "6", "867"]
  tab.type("Sheet trim", "0")
  tab.type("Page width", "128")
  expect tab.texts(figures)[..3] == ["11 × 8", "6", "867"]

  // Three spreads of 256 mm now fit across the 770 mm sheet, so folios need only one pack.
  tab.type("Page trim", "0")
  expect tab.texts(figures)[..3] == ["21 × 4", "2", "441"]
  tab.type("Sheet trim", "2")
  expect tab.texts(figures)[..3] == ["11 × 8", "6", "867"]
}

test "a book is drawn with its paper's shade, show-through, sections and spine" {
  tab = open_tab("/")
  expect tab.count(css("[data-stock=pluma] .shade-cream .folded")) == 3
  expect tab.attribute(css("[data-stock=pluma] .open-book"), "style")
    == "--page-width: 135; --page-height: 205; --show-through: 9;"

  // Its spine is 6.2 mm, on a scale of 13.
  expect tab.attribute(css("[data-stock=pluma] .foot-edge"), "style") == "height: 47%;"
}
