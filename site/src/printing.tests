// What the print styles show, and whether it fits the paper. test/printing.mjs checks real pages.
import test_tabs { css, open_tab }
import ./helpers { Link, a4_height, a4_width, letter_height, open_link, print_on_a4_or_letter }

with test_tabs

test "an open paper prints without the catalog behind it" {
  set_time_limit(120s)
  tab = open_tab("/")
  tab.click("Pluma")
  expect tab.is_visible(css("main"))
  tab.set_printing(true)
  expect tab.is_visible(css(".total")) and not tab.is_visible(css("main"))
}

test "a sheet with two cuts and both warnings fits one page" {
  set_time_limit(120s)
  tab = open_link(Link { trim: 0 }, language: "es-CL")
  tab.type("Ejemplares", "")
  tab.click("Alerce")

  print_on_a4_or_letter(tab)
  expect tab.texts(css("dialog .alert")).size == 2 and tab.count(css(".cuts figure")) == 2
  expect tab.bounding_box(css("dialog")).height <= F64(letter_height)
}

test "so does one with sheets on hand, which has them in its sums and not in a field" {
  set_time_limit(120s)
  tab = open_link(Link { trim: 0 }, language: "es-CL")
  tab.type("Ejemplares", "")
  tab.click("Alerce")
  tab.type("Pliegos guardados", "116")
  print_on_a4_or_letter(tab)
  expect tab.texts(css("dialog .alert")).size == 2 and tab.count(css(".cuts figure")) == 2
  expect tab.has_text(css("dialog"), "con 116 guardados")
    and not tab.is_visible("Pliegos guardados")
  expect tab.bounding_box(css("dialog")).height <= F64(letter_height)
}

test "a sewn book's sheet has its cost on the first page, and its pieces after that" {
  set_time_limit(120s)
  tab = open_link(Link { trim: 0, binding: "sewn_32" }, language: "es-CL")
  tab.type("Ejemplares", "")
  tab.click("Alerce")
  print_on_a4_or_letter(tab)
  expect tab.texts(css("dialog .alert")).size == 2 and tab.count(css(".cuts figure")) == 2
  expect tab.texts(css(".binding li")).size == 3 and tab.texts(css(".piece-pages li")).size == 6

  (sheet, sides) = (tab.bounding_box(css("dialog")), tab.bounding_box(css(".sides:has(.total)")))
  expect sides.y + sides.height <= sheet.y + F64(letter_height)
  expect sides.y + sides.height <= tab.bounding_box(css(".piece-pages")).y
}

test "four compared papers are all printed, with nothing to scroll to" {
  set_time_limit(120s)
  tab = open_link(Link { shortlist: "roneo.ahuesado.bond_puerto.pluma" })
  tab.click("Compare (4)")
  tab.resize(a4_width, a4_height)
  tab.set_printing(true)
  expect tab.texts(css(".cost")) == ["CLP 83,000", "CLP 115,500", "CLP 119,800", "CLP 127,600"]
  expect tab.bounding_boxes(css(".paper-card")).all(card => card.x + card.width <= F64(a4_width))
  expect not tab.overflows_horizontally(css("html, .lineup, .paper-card"))
}
