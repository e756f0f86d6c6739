// What the sheets on hand do to the figures and the order.
import test_tabs { BrowserTab, css }
import ./helpers { Link, card, open_link, purchase, with_200 }

with test_tabs

fn sums(tab: BrowserTab) -> List<Text> {
  tab.texts(css("dialog section:has(.total) > p, .total > *"))
}

test "a paper with sheets on hand says so, and is priced and sorted by the packs to buy" {
  tab = open_link(Link { on_hand: "ahuesado.200" })
  expect card(tab, "ahuesado", [:on_hand, :sheets, :waste, :cost, :packs])
    == ["200 on hand", "693", "41%", "CLP 77,000", "2 packs of 250"]
  expect tab.texts(css(".paper-card :is(h3, .cost)"))[..4]
    == ["Ahuesado", "CLP 77,000", "Roneo", "CLP 83,000"]
  expect tab.count(css(".on-hand")) == 1

  for step in ["Compare Roneo", "Compare Ahuesado", "Compare (2)"] { tab.click(step) }
  expect tab.texts(css(".verdict, .on-hand"))
    == ["The cheapest of these", "200 on hand", "CLP 6,000 more"]

  tab.click("Table")
  rows = tab.texts(css("tbody tr:has(button)"))
  expect rows[0] == "Ahuesado 200 on hand 90% 4.5 mm 21 2 693 41% 2 CLP 77,000"
  expect rows[1].starts_with("Roneo 88%") and rows[1].ends_with("CLP 83,000")
}

test "the sums count the sheets on hand, on screen and in print" {
  set_time_limit(120s)
  tab = open_link(Link { on_hand: "ahuesado.200" })
  tab.click("Ahuesado")
  for is_printing in [false, true] {
    tab.set_printing(is_printing)
    expect sums(tab) == [
      "For 693 sheets, with 200 on hand, buy 2 packs of 250 at CLP 38,500. That leaves 7 sheets over.",
      "With these folds, the same packs would cover 302 copies.",
      "CLP 77,000",
      "CLP 257 a copy",
    ]
  }

  // The last pack gives 243 of its 250 sheets.
  expect tab.count(css(".pack")) == 2
  expect tab.attribute(css(".pack:last-child i"), "style") == "width: 97%;"
}

test "the order asks for the packs to buy, and neither it nor printing uses up the sheets" {
  tab = open_link(Link { on_hand: "ahuesado.200" })
  address = tab.address()
  tab.click("Ahuesado")
  tab.click("Copy the order")
  expect tab.copied() == """
    Papelera Cerro Arriba, Valparaíso
    Ahuesado, 80 g/m², 77 × 110 cm, long grain
    2 packs of 250 sheets: CLP\u{a0}77,000
    For 300 copies of 82 pages, 135 × 205 mm
    """
  tab.click("Print")
  tab.click("Close")
  expect purchase(tab, "ahuesado") == with_200 and tab.address() == address
}

test "one more sheet on hand can save a pack" {
  tab = open_link(Link { on_hand: "alerce.116" })
  tab.click("Alerce")
  expect sums(tab) == [
    "For 867 sheets, with 116 on hand, buy 7 packs of 125 at CLP 33,500. That leaves 124 sheets over.",
    "With these folds, the same packs would cover 342 copies.",
    "CLP 234,500",
    "CLP 782 a copy",
  ]

  with_one_more = open_link(Link { on_hand: "alerce.117" })
  with_one_more.click("Alerce")
  expect sums(with_one_more) == [
    "For 867 sheets, with 117 on hand, buy 6 packs of 125 at CLP 33,500. That leaves no sheet over.",
    "CLP 201,000",
    "CLP 670 a copy",
  ]
}

test "a run that's one sheet short still takes a pack" {
  tab = open_link(Link { on_hand: "alpaca.866" })
  tab.click("Alpaca")
  expect sums(tab)[0]
    == "For 867 sheets, with 866 on hand, buy 1 pack of 100 at CLP 45,900. That leaves 99 sheets over."
  expect tab.texts(css(".total strong")) == ["CLP 45,900"] and tab.is_enabled("Copy the order")
}

test "when the sheets on hand cover the run, there's nothing to order, but the sheet prints" {
  set_time_limit(120s)
  tab = open_link(Link { on_hand: "alpaca.1000" })
  expect card(tab, "alpaca", [:on_hand, :sheets, :waste, :cost, :packs])
    == ["1,000 on hand", "867", "37%", "CLP 0", "0 packs of 100"]
  tab.click("Alpaca")
  expect tab.is_disabled("Copy the order") and tab.is_enabled("Print")
  for is_printing in [false, true] {
    tab.set_printing(is_printing)
    expect sums(tab) == [
      "For 867 sheets, with 1,000 on hand, there's nothing to buy. That leaves 133 sheets over.",
      "With these folds, the sheets would cover 345 copies.",
      "CLP 0",
      "CLP 0 a copy",
    ]
  }
}

test "each fold is priced with the sheets on hand, and has an order just if it needs a pack" {
  // Folios take 693 sheets, pieces of 16 take 858, and those of 32 take 990.
  tab = open_link(Link { on_hand: "ahuesado.700" })
  tab.click("Ahuesado")
  expect tab.texts(css(":is([data-pages='4'], [data-pages='16'], [data-pages='32']) .price"))
    == ["CLP 0", "CLP 38,500", "CLP 77,000"]
  expect tab.is_disabled("Copy the order")
  tab.click(css("[data-pages='16']"))
  tab.click("Copy the order")
  expect (tab.copied() else "").lines()[2] == "1 pack of 250 sheets: CLP\u{a0}38,500"
}

test "the sheets on hand have the same figures in Spanish" {
  tab = open_link(Link { on_hand: "ahuesado.200.alpaca.1000.pluma.1" }, language: "es-CL")
  expect tab.texts(css(".on-hand")) == ["1.000 guardados", "200 guardados", "1 guardado"]
  tab.click("Ahuesado")
  expect sums(tab)[0]
    == "Para 693 pliegos, con 200 guardados, compra 2 paquetes de 250 a $38.500. Sobran 7 pliegos."
  tab.click("Cerrar")
  tab.click("Alpaca")
  expect sums(tab) == [
    "Para 867 pliegos, con 1.000 guardados, no hay nada que comprar. Sobran 133 pliegos.",
    "Con estos plegados, los pliegos alcanzarían para 345 ejemplares.",
    "$0",
    "$0 por ejemplar",
  ]
}
