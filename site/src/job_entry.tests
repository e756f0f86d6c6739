// How the job's numbers are typed. Nothing leaves the page for a job other than the one in the
// fields, unless it has a warning.
import test_tabs { BrowserTab, css, open_tab }
import ./helpers { Link }
import ./rules/catalog { Stock }
import ./rules/link { read_plan }
import ./rules/model

with test_tabs

test "an entry that can't be used is explained, and changes no quote" {
  tab = open_tab("/")
  expect not tab.is_visible("Use a whole number from 1 to 800.")
  tab.type("Pages", each("", "0", "801", "-4", "8.5", "many"))
  expect tab.is_visible("Use a whole number from 1 to 800.")
  expect tab.is_visible("300 copies of 82 pages, 135 × 205 mm")
}

test "each field takes just the range that its hint gives" {
  (field, least, most) = each(
    ("Page width", 50, 500),
    ("Page height", 50, 500),
    ("Pages", 1, 800),
    ("Copies", 1, 10_000),
    ("Spoilage", 0, 100),
    ("Page trim", 0, 30),
    ("Sheet trim", 0, 30),
  )
  tab = open_tab("/")
  for entry in [least - 1, least, most, most + 1] {
    tab.type(field, "{entry}")
    expect tab.is_visible("Use a whole number from {least} to {most}.") != (least <= entry <= most)
  }
}

test "1.000 copies can't be ordered as the earlier 300, and 1000 can be ordered" {
  tab = open_tab("/?lang=es-CL")
  tab.type("Ejemplares", "1.000")
  tab.click("Ahuesado")
  expect tab.is_disabled("Copiar el pedido") and tab.is_disabled("Imprimir")
  expect tab.texts(css("dialog .corrections strong")) == ["Corrige Ejemplares."]
  tab.click("Cerrar")
  expect tab.is_disabled("Copiar enlace") and tab.value("Ejemplares") == "1.000"

  tab.type("Ejemplares", "1000")
  tab.click("Ahuesado")
  tab.click("Copiar el pedido")
  expect tab.copied() == """
    Papelera Cerro Arriba, Valparaíso
    Ahuesado, 80 g/m², 77 × 110 cm, fibra larga
    10 paquetes de 250 pliegos: $385.000
    Para 1.000 ejemplares de 82 páginas, 135 × 205 mm
    """
}

test "the open paper names each entry to correct, on screen and in print, until none is left" {
  set_time_limit(120s)
  tab = open_tab("/")
  tab.type("Pages", "")
  for (field, entry, warning) in [
    ("Spoilage", "101", "Correct Pages and Spoilage."),
    ("Pages", "82", "Correct Spoilage."),
  ] {
    tab.type(field, entry)
    tab.click("Ahuesado")
    for is_printing in [true, false] {
      tab.set_printing(is_printing)
      expect tab.texts(css("dialog .corrections strong")) == [warning]
    }

    tab.click("Close")
  }

  tab.type("Spoilage", "10")
  tab.click("Ahuesado")
  expect tab.count(css(".corrections")) == 0
  tab.click("Copy the order")
  expect tab.copied() == """
    Papelera Cerro Arriba, Valparaíso
    Ahuesado, 80 g/m², 77 × 110 cm, long grain
    3 packs of 250 sheets: CLP\u{a0}115,500
    For 300 copies of 82 pages, 135 × 205 mm
    """
}

test "the catalog is printed with the warning too" {
  set_time_limit(120s)
  tab = open_tab("/")
  tab.type("Copies", "1.000")
  tab.set_printing(true)
  expect tab.texts(css("main .corrections strong")) == ["Correct Copies."]
}

test "after a reload, or a change of language and back, the order is still for the fields" {
  tab = open_tab("/")
  tab.type("Copies", "1.000")
  if each(true, false) {
    tab.reload()
  } else {
    tab.click("Español")
    tab.click("English")
  }

  expect_outputs_follow_fields(tab)
}

test "a number that's written another way needs no correcting" {
  tab = open_tab("/")
  tab.type("Copies", each("1,000", " 1000 ", "+1000", "01000"))
  expect tab.is_visible("1,000 copies of 82 pages, 135 × 205 mm") and tab.is_enabled("Copy link")
}

test "of two wrong entries, the one that's being edited has its hint shown" {
  tab = open_tab("/")
  tab.type("Pages", "0")
  tab.type("Copies", "0")
  tab.focus("Pages")
  expect tab.texts(css(".field small")) == ["Use a whole number from 1 to 800."]
}

test "a field's hint doesn't move the controls below it" {
  set_time_limit(120s)
  tab = open_tab("/")
  before = tab.bounding_box("Gray")
  tab.type("Copies", "many")
  expect tab.bounding_box("Gray") == before
  tab.click("Gray")
  expect tab.count(css("h3")) == 3 and tab.value("Copies") == "many"
}

// These are in the order of the form.
table Input    | label: Str    | least: Int | most: Int | other_value: Int {
  width        | "Page width"  | 50         | 500       | 148
  height       | "Page height" | 50         | 500       | 170
  pages        | "Pages"       | 1          | 800       | 41
  copies       | "Copies"      | 1          | 10_000    | 950
  spoilage     | "Spoilage"    | 0          | 100       | 60
  trim         | "Page trim"   | 0          | 30        | 0
  sheet_margin | "Sheet trim"  | 0          | 30        | 25
}

type Typing = usable | empty | too_small | too_large | with_point
type Typings = List<(Input, Typing)> where it.size <= 5

fn enter(tab: BrowserTab, input: Input, typing: Typing) {
  tab.type(input.label, match typing {
    :usable => "{input.other_value}"
    :empty => ""
    :too_small => "{input.least - 1}"
    :too_large => "{input.most + 1}"
    :with_point => "{input.least}.000"
  })
}

fn link_in_fields(tab: BrowserTab) -> Text {
  numbers = Input.all.filter_map(input => tab.value(input.label).to_int())
  [width, height, pages, copies, spoilage, trim, sheet_margin] =
    numbers else panic("a field has no number")
  Link { width, height, pages, copies, spoilage, trim, sheet_margin }.text()
}

// This goes only by what the fields hold, and not by how they came to.
fn expect_outputs_follow_fields(tab: BrowserTab) {
  wrong = Input.all.filter(input => {
    not (tab.value(input.label).to_int() is some(number) and input.least <= number <= input.most)
  })

  expect tab.is_enabled("Copy link") == wrong.is_empty()
  if wrong.is_empty() {
    tab.click("Copy link")
    expect (tab.copied() else "").ends_with("?plan={link_in_fields(tab)}")
  }

  tab.click("Ahuesado")
  warning = tab.texts(css("dialog .corrections strong")).join("")
  expect Input.all.filter(input => warning.contains(input.label)) == wrong
  for button in ["Print", "Copy the order"] { expect tab.is_enabled(button) == wrong.is_empty() }
  if wrong.is_empty() {
    job = read_plan(link_in_fields(tab))?.job else panic("every entry is in its range")
    way = model.best_buy(job, Stock.ahuesado.paper) else panic("Ahuesado can make these books")
    tab.click("Copy the order")
    order = (tab.copied() else "").lines()
    expect order[2].starts_with("{way.packs.with_noun("pack", "packs")} of 250")
    expect order[3] == "For {job.copies} copies of {job.pages} pages, {job.width} × {job.height} mm"
  }

  tab.click("Close")
}

// With fewer cards to redraw, typing is quicker.
fn open_ivory_papers() -> BrowserTab {
  tab = open_tab("/")
  tab.click("Ivory")
  tab
}

test "each wrong entry in each field stops the order, the link and Print until it's corrected" {
  set_time_limit(120s)
  (tab, input) = (open_ivory_papers(), each(Input.all))
  for typing in Typing.all.reversed() {
    enter(tab, input, typing)
    expect_outputs_follow_fields(tab)
  }
}

test "whatever is typed, the order and the link are for the fields or can't be had" (
  typings: Typings,
) {
  set_time_limit(300s)
  tab = open_ivory_papers()
  for (input, typing) in typings { enter(tab, input, typing) }

  expect_outputs_follow_fields(tab)
}
