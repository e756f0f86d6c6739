// The page in Spanish.
import test_tabs { css, open_tab }
import ./helpers { Link, open_link }

with test_tabs

test "the plan comes along into Spanish, where figures are written as in Chile, and back" {
  tab = open_tab("/")
  tab.type("Copies", "600")
  tab.click("Español")
  expect tab.is_visible("600 ejemplares de 82 páginas, 135 × 205 mm")
  expect tab.texts(css("[data-stock=ahuesado] :is(.spine, dd, .cost, .packs)"))
    == ["4,5 mm", "21 × 4", "2", "1.386", "41%", "$231.000", "6 paquetes de 250"]

  tab.type("Ejemplares", "1000")
  tab.click("English")
  expect tab.is_visible("1,000 copies of 82 pages, 135 × 205 mm")
}

// Stet's number fields don't read a point between thousands.
test "1.000 copies is never taken for one, and the field says how to write it" {
  tab = open_tab("/?lang=es-CL")
  tab.type("Ejemplares", "1.000")
  expect tab.is_visible("Usa un número entero de 1 a 10000, sin puntos.")
  expect tab.is_visible("300 ejemplares de 82 páginas, 135 × 205 mm")
}

// The press orders and cuts by this text, and a translation can put a figure in another's place.
test "the workshop's sums and the order have the same figures in Spanish" {
  tab = open_tab("/?lang=es-CL")
  tab.click("Alerce")
  expect tab.texts(css("dialog section :is(p, strong, .shares li, .total span)")) == [
    "6 cuadernillos llevan 84 páginas, con 2 en blanco al final.",
    "63% en libros",
    "7% de merma",
    "30% de refile y despuntes",
    "Imprime 330 de cada cuadernillo: 300 para el tiraje y 30 de merma.",
    "16 páginas, en una pieza de 430 × 560 mm",
    "5 × 330 = 1.650 piezas. A 2 por pliego, eso da 825 pliegos.",
    "4 páginas, en una pieza de 215 × 280 mm",
    "1 × 330 = 330 piezas. A 8 por pliego, eso da 42 pliegos.",
    "Para 867 pliegos, compra 7 paquetes de 125 a $33.500. Sobran 8 pliegos.",
    "Con estos plegados, los mismos paquetes alcanzarían para 302 ejemplares.",
    "$234.500",
    "$782 por ejemplar",
  ]

  tab.click("Copiar el pedido")
  expect tab.copied() == """
    Molino Garúa, Valdivia
    Alerce, 100 g/m², 66 × 96 cm, fibra larga
    7 paquetes de 125 pliegos: $234.500
    Para 300 ejemplares de 82 páginas, 135 × 205 mm
    """
}

test "each refused fold has its own reason in Spanish" {
  tab = open_link(Link { width: 148, height: 210, press: "half_sheet" }, language: "es-CL")
  for (paper, pages, reason) in [
    ("Papaya", 32, "No cabe en este pliego"),
    ("Papaya", 24, "Solo cabe a contrafibra"),
    ("Ahuesado", 32, "No cabe en tu prensa"),
    ("Alpaca", 8, "Demasiados dobleces para este gramaje"),
  ] {
    tab.click(paper)
    expect tab.texts(css("[data-pages='{pages}'] small")) == [reason]
    tab.click("Cerrar")
  }
}

test "the trims, the press and the closed folds are given in Spanish" {
  tab = open_link(Link { trim: 0, sheet_margin: 12, press: "half_sheet" }, language: "es-CL")
  tab.click("Alerce")
  expect tab.texts(css("dialog :is(.setup li, .alert)")) == [
    "Refile: 0 mm en la cabeza, el pie y el frente.",
    "Escuadre: 12 mm por los cuatro lados.",
    "Prensa: Offset chica, 520 × 740 mm.",
    "Los dobleces quedan cerrados y hay que cortarlos a mano.",
  ]
}

test "each cut has its sheets and its pages in Spanish" {
  tab = open_tab("/?lang=es-CL")
  tab.click("Cortes")
  expect tab.texts(css("[data-stock=alerce] figcaption b"))
    == ["825 pliegos cortados para 16 páginas", "42 pliegos cortados para 4 páginas"]
}

test "a sewn book's sections, creep and pieces are given in Spanish" {
  tab = open_tab("/")
  tab.type("Binding", "Sewn in 32s")
  tab.click("Español")
  expect tab.texts(css(".unusable"))
    == ["Queda demasiado grueso para coser en Miel de Ulmo, Trapo y Alpaca."]
  tab.click("Alerce")
  expect tab.texts(css("[data-pages='12'] > *, .binding li, .bound-section:last-child :is(h4, li)"))
    == [
      "Piezas de 12 páginas",
      "No suma un cuadernillo exacto",
      "Encuadernación: Cosida en cuadernillos de 32.",
      "Cuadernillos: 2 × 32 + 20, encartando 5 × 16 + 4.",
      "Desplazamiento: 1,1 mm. Es el ancho que pierden las páginas centrales.",
      "Cuadernillo 3",
      "65–66 con 83–84",
      "67–82",
    ]
  expect tab.is_visible("Imprime 330 de cada pieza: 300 para el tiraje y 30 de merma.")
}

test "what's too thick to staple is said in Spanish" {
  tab = open_tab("/?lang=es-CL")
  tab.type("Encuadernación", "Corcheteada")
  tab.click("Alameda")
  expect tab.texts(css("[data-pages='32'] small")) == ["Demasiado grueso para corchetear"]
  tab.click("Cerrar")
  tab.type("Páginas", "161")
  expect tab.has_text(css(".unusable"), "Queda demasiado grueso para corchetear en Bond Puerto,")
  expect tab.has_text(css(".empty"), "Prueba con otra encuadernación.")
}

test "so is a fold that's too thick to sew" {
  link = Link { height: 240, pages: 28, press: "half_sheet", binding: "sewn_32" }
  tab = open_link(link, language: "es-CL")
  tab.click("Miel de Ulmo")
  expect tab.texts(css("[data-pages='16'] small")) == ["Demasiado grueso para coser"]
}
