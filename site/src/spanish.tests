import test_tabs { css, open_tab }

with test_tabs

test "the plan comes along into Spanish, where figures are written as in Chile, and back" {
  tab = open_tab("/")
  tab.type("Copies", "600")
  tab.click("Español")
  expect tab.is_visible("600 ejemplares de 82 páginas, 135 × 205 mm")
  expect tab.texts(css("[data-stock=ahuesado] :is(.spine, dd, .cost, .packs)"))
    == ["4,5 mm", "21 × 4", "2", "1.386", "41%", "$231.000", "6 paquetes de 250"]

  tab.type("Ejemplares", "1000")
  tab.click("English")
  expect tab.is_visible("1,000 copies of 82 pages, 135 × 205 mm")
}

// Stet's number fields don't read a point between thousands.
test "1.000 copies is never taken for one, and the field says how to write it" {
  tab = open_tab("/?lang=es-CL")
  tab.type("Ejemplares", "1.000")
  expect tab.is_visible("Usa un número entero de 1 a 10000, sin puntos.")
  expect tab.is_visible("300 ejemplares de 82 páginas, 135 × 205 mm")
}
