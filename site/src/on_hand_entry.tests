// How the sheets on hand are typed.
import test_tabs { css, open_tab }
import ./helpers { give, purchase, with_200, with_none }

with test_tabs

const field = "Sheets on hand"

test "the field starts at 0, and takes effect at once, for its own paper alone" {
  tab = open_tab("/")
  tab.click("Ahuesado")
  expect tab.value(field) == "0"
  tab.type(field, "200")
  expect tab.texts(css(".total > *")) == ["CLP 77,000", "CLP 257 a copy"]
  tab.click("Copy the order")
  expect (tab.copied() else "").lines()[2] == "2 packs of 250 sheets: CLP\u{a0}77,000"
  expect tab.value(field) == "200"
  tab.click("Close")
  expect purchase(tab, "ahuesado") == with_200 and tab.count(css(".on-hand")) == 1
  tab.click("Roneo")
  expect tab.value(field) == "0"
}

test "a refused entry stops the order and Print, and closing puts the last good number back" {
  set_time_limit(120s)
  tab = open_tab("/")
  give(tab, "Ahuesado", "200")
  tab.click("Ahuesado")
  entry = each("10001", "-1", "2.5", "many", "1.000")
  tab.type(field, entry)
  expect tab.is_visible("Use a whole number from 0 to 10000.")
  tab.click(css("[data-pages='4']"))
  expect tab.value(field) == entry and tab.attribute(field, "aria-invalid") == "true"
  expect tab.texts(css("dialog .corrections strong")) == ["Correct Sheets on hand."]
  expect tab.is_disabled("Copy the order") and tab.is_disabled("Print")
  expect tab.texts(css(".total strong")) == ["CLP 77,000"]

  tab.click("Close")
  expect purchase(tab, "ahuesado") == with_200 and tab.is_enabled("Copy link")
  tab.click("Ahuesado")
  expect tab.value(field) == "200" and tab.count(css(".corrections")) == 0
  expect tab.is_enabled("Copy the order") and tab.is_enabled("Print")
}

test "a good number is kept when Escape closes the paper straight from the field" {
  tab = open_tab("/")
  tab.click("Alpaca")
  tab.type(field, "10000")
  tab.press("escape")
  expect purchase(tab, "alpaca") == ["10,000 on hand", "867", "CLP 0", "0 packs of 100"]
  tab.click("Alpaca")
  expect tab.value(field) == "10000" and tab.count(css(".corrections")) == 0
}

test "the order's button says why it can't be used, just while there's nothing to buy" {
  tab = open_tab("/")
  tab.click("Alpaca")
  for (entry, is_covered) in [("866", false), ("867", true), ("1000", true), ("", false)] {
    tab.type(field, entry)
    expect tab.is_visible("There's nothing to buy.") == is_covered
    expect tab.is_disabled("Copy the order") == is_covered and tab.is_enabled("Print")
  }
}

test "an empty field means none, and needs no correcting" {
  tab = open_tab("/")
  address = tab.address()
  give(tab, "Ahuesado", "200")
  tab.click("Ahuesado")
  tab.type(field, each("", " ", "0"))
  expect tab.is_enabled("Copy the order") and tab.count(css(".corrections")) == 0
  tab.click("Close")
  expect purchase(tab, "ahuesado") == with_none and tab.address() == address
}

test "a refused count is named beside the job's wrong entries, in Spanish too" {
  tab = open_tab("/?lang=es-CL")
  tab.type("Ejemplares", "")
  tab.click("Ahuesado")
  tab.type("Pliegos guardados", "1.000")
  expect tab.is_visible("Usa un número entero de 0 a 10000, sin puntos.")
  expect tab.texts(css("dialog .corrections strong")) == ["Corrige Ejemplares y Pliegos guardados."]
}
