// The page as a whole. The other test files are named for the part that they test.
import test_tabs { css, open_tab }
import ./helpers { purchase }

with test_tabs

test "the example in README.md runs as shown" {
  tab = open_tab("/?lang=en")
  expect tab.is_visible("300 copies of 82 pages, 135 × 205 mm")
  tab.type("Copies", "250")
  tab.type("Binding", "Sewn in 16s")
  tab.click("Ivory")
  expect tab.texts(css("h3")) == ["Ahuesado", "Ascensor", "Verjurado", "Alpaca"]
  expect purchase(tab, "ahuesado") == ["716", "CLP 115,500", "3 packs of 250"]

  tab.click("Ahuesado")
  tab.type("Sheets on hand", "200")
  expect tab.texts(css(".fold:has(.best) :is(strong, small)"))
    == ["4-page pieces", "578 sheets, 2 blank pages"]
  tab.click("Copy the order")
  expect tab.copied() == """
    Papelera Cerro Arriba, Valparaíso
    Ahuesado, 80 g/m², 77 × 110 cm, long grain
    2 packs of 250 sheets: CLP\u{a0}77,000
    For 250 copies of 82 pages, 135 × 205 mm
    """
}

test "random use never breaks the page" {
  set_time_limit(120s)
  open_tab("/").run_random_steps(60)
}
