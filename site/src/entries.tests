// Nothing leaves the page for a job other than the one in the fields, unless it has a warning.
import test_tabs { css, open_tab }

with test_tabs

test "1.000 copies can't be ordered as the earlier 300, and 1000 can be ordered" {
  tab = open_tab("/?lang=es-CL")
  tab.type("Ejemplares", "1.000")
  tab.click("Ahuesado")
  expect tab.is_disabled("Copiar el pedido") and tab.is_disabled("Imprimir")
  expect tab.texts(css("dialog .corrections strong")) == ["Corrige Ejemplares."]
  tab.click("Cerrar")
  expect tab.is_disabled("Copiar enlace") and tab.value("Ejemplares") == "1.000"

  tab.type("Ejemplares", "1000")
  tab.click("Ahuesado")
  tab.click("Copiar el pedido")
  expect tab.copied() == """
    Papelera Cerro Arriba, Valparaíso
    Ahuesado, 80 g/m², 77 × 110 cm, fibra larga
    10 paquetes de 250 pliegos: $385.000
    """
}

test "the open paper names each entry to correct, on screen and in print, until none is left" {
  set_time_limit(120s)
  tab = open_tab("/")
  tab.type("Pages", "")
  for (field, entry, warning) in [
    ("Spoilage", "101", "Correct Pages and Spoilage."),
    ("Pages", "82", "Correct Spoilage."),
  ] {
    tab.type(field, entry)
    tab.click("Ahuesado")
    for is_printing in [true, false] {
      tab.set_printing(is_printing)
      expect tab.texts(css("dialog .corrections strong")) == [warning]
    }

    tab.click("Close")
  }

  tab.type("Spoilage", "10")
  tab.click("Ahuesado")
  expect tab.count(css(".corrections")) == 0
  tab.click("Copy the order")
  expect tab.copied() == """
    Papelera Cerro Arriba, Valparaíso
    Ahuesado, 80 g/m², 77 × 110 cm, long grain
    3 packs of 250 sheets: CLP\u{a0}115,500
    """
}

test "the catalog is printed with the warning too" {
  set_time_limit(120s)
  tab = open_tab("/")
  tab.type("Copies", "1.000")
  tab.set_printing(true)
  expect tab.texts(css("main .corrections strong")) == ["Correct Copies."]
}
