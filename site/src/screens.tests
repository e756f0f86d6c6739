import test_tabs { css, open_tab }
import ./helpers { Link, choose_fold, open_link }

with test_tabs

const smallest_job = Link {
  width: 50,
  height: 50,
  pages: 1,
  copies: 1,
  spoilage: 0,
  trim: 0,
  sheet_margin: 0,
}

const most_small_pages = Link { ..smallest_job, pages: 800, copies: 10_000, spoilage: 100 }
const largest_job = Link { ..most_small_pages, width: 300, height: 500, trim: 30, sheet_margin: 30 }

test "every view fits a phone" {
  set_time_limit(120s)
  tab = open_tab("/")
  tab.resize(360, 740)
  for step in ["Compare Pluma", "Compare Roneo", "Cutting", "Table", "Compare (2)", "Pluma"] {
    tab.click(step)
    expect not tab.overflows_horizontally(css("html"))
  }

  expect not tab.overflows_horizontally(css("dialog"))
}

test "on a phone, the filters wait behind a button" {
  tab = open_tab("/")
  tab.resize(360, 740)
  expect not tab.is_visible("The paper")
  tab.click("Filters and workshop")
  expect tab.is_visible("The paper")
}

test "no column of the table is cut off on a laptop" {
  set_time_limit(120s)
  tab = open_tab("/")
  tab.resize(1280, 800)
  tab.click("Table")
  expect not tab.overflows_horizontally(css(".ledger"))

  choose_fold(tab, "Miel de Ulmo", 4)
  expect tab.is_visible("Your fold") and not tab.overflows_horizontally(css(".ledger"))
}

// What's left of a window 1280 px wide beside the widest of the usual scroll bars.
const laptop_width = 1280 - 17

test "nor is Trapo's cost in Spanish, beside the window's scroll bar" {
  set_time_limit(120s)
  (pages, copies, cost) = each((82, 300, "$1.029.300"), (800, 10_000, "$321.207.300"))
  tab = open_link(Link { pages, copies }, language: "es-CL")
  tab.resize(laptop_width, 800)
  tab.click("Tabla")
  (figure, ledger) =
    (tab.bounding_box(css("td strong", text: cost)), tab.bounding_box(css(".ledger")))
  expect figure.x + figure.width <= ledger.x + ledger.width
  expect not tab.overflows_horizontally(css(".ledger"))
}

// At one folio to a sheet, the longest run has as many digits in each column as any job can. The
// longest names have a chosen fold and the most sheets on hand below them.
test "the widest table shows every cell in full from a laptop's width up" {
  set_time_limit(120s)
  (language, view_name) = each(("en", "Table"), ("es-CL", "Tabla"))
  link = Link {
    ..largest_job,
    width: 170,
    height: 300,
    folds: "camanchaca.folio.ulmo.folio",
    on_hand: "camanchaca.10000.ulmo.10000",
  }

  tab = open_link(link, language: language)
  tab.click(view_name)
  expect tab.texts(css("td")).any(cell => cell.replace(",", ".") == "4.000.000")
  expect tab.count(css("tbody button")) == 21 and tab.count(css(".chosen")) > 0

  for width in [laptop_width, 1366, 1920] {
    tab.resize(width, 800)
    expect (width, tab.overflows_horizontally(css("html, .ledger, td"))) == (width, false)
    ledger = tab.bounding_box(css(".ledger"))
    for cell in tab.bounding_boxes(css("th, td")) {
      expect ledger.x <= cell.x and cell.x + cell.width <= ledger.x + ledger.width
    }
  }
}

test "the smallest and the largest jobs can be drawn" {
  set_time_limit(120s)
  job = each(smallest_job, most_small_pages, largest_job)
  tab = open_link(Link { ..job, shortlist: "ahuesado" })
  tab.click("Compare (1)")
  tab.click("Ahuesado")
  expect tab.count(css("dialog .piece")) > 0 and tab.count(css(".total")) == 1
}

test "random use never breaks the page" {
  set_time_limit(120s)
  open_tab("/").run_random_steps(60)
}

test "an open paper prints without the catalog behind it" {
  set_time_limit(120s)
  tab = open_tab("/")
  tab.click("Pluma")
  expect tab.is_visible(css("main"))
  tab.set_printing(true)
  expect tab.is_visible(css(".total")) and not tab.is_visible(css("main"))
}

test "a sheet with two cuts and both warnings fits one page" {
  set_time_limit(120s)
  tab = open_link(Link { trim: 0 }, language: "es-CL")
  tab.type("Ejemplares", "")
  tab.click("Alerce")

  // Inside a browser's usual margins, this is the width of A4 and the height of letter paper.
  tab.resize(718, 979)
  tab.set_printing(true)
  expect tab.texts(css("dialog .alert")).size == 2 and tab.count(css(".cuts figure")) == 2
  expect tab.bounding_box(css("dialog")).height <= 979.0
}

test "so does one with sheets on hand, which has them in its sums and not in a field" {
  set_time_limit(120s)
  tab = open_link(Link { trim: 0 }, language: "es-CL")
  tab.type("Ejemplares", "")
  tab.click("Alerce")
  tab.type("Pliegos guardados", "116")
  tab.resize(718, 979)
  tab.set_printing(true)
  expect tab.texts(css("dialog .alert")).size == 2 and tab.count(css(".cuts figure")) == 2
  expect tab.has_text(css("dialog"), "con 116 guardados")
    and not tab.is_visible("Pliegos guardados")
  expect tab.bounding_box(css("dialog")).height <= 979.0
}

test "the most sheets on hand fit a phone and don't widen the table, in the extreme jobs" {
  set_time_limit(120s)
  tab = open_link(each(smallest_job, largest_job))
  tab.resize(1280, 800)
  tab.click("Table")
  width = tab.bounding_box(css(".ledger table")).width
  tab.click("Ahuesado")
  tab.type("Sheets on hand", "10000")
  expect tab.is_visible("10,000 on hand") and tab.bounding_box(css(".ledger table")).width == width
  tab.resize(360, 740)
  expect tab.count(css(".total")) == 1 and not tab.overflows_horizontally(css("dialog"))
}

test "the longest stapled book's page map stays in its column, on a phone and in print" {
  set_time_limit(120s)
  link = Link { pages: 160, press: "risograph", binding: "stapled", shortlist: "volantin" }
  tab = open_link(link, language: "es-CL")
  tab.resize(360, 740)
  tab.click("Comparar (1)")
  expect not tab.overflows_horizontally(css(".page-map"))
    and not tab.overflows_horizontally(css("html"))
  tab.click("Volantín")
  expect not tab.overflows_horizontally(css("dialog"))

  tab.resize(718, 979)
  tab.set_printing(true)
  page_map = tab.bounding_box(css("dialog .gathering"))
  expect page_map.x + page_map.width < tab.bounding_box(css(".cuts")).x
}

test "a sewn book's sheet has its cost on the first page, and its pieces after that" {
  set_time_limit(120s)
  tab = open_link(Link { trim: 0, binding: "sewn_32" }, language: "es-CL")
  tab.type("Ejemplares", "")
  tab.click("Alerce")
  tab.resize(718, 979)
  tab.set_printing(true)
  expect tab.texts(css("dialog .alert")).size == 2 and tab.count(css(".cuts figure")) == 2
  expect tab.texts(css(".binding li")).size == 3 and tab.texts(css(".piece-pages li")).size == 6

  (sheet, sides) = (tab.bounding_box(css("dialog")), tab.bounding_box(css(".sides:has(.total)")))
  expect sides.y + sides.height <= sheet.y + 979.0
  expect sides.y + sides.height <= tab.bounding_box(css(".piece-pages")).y
}

test "the largest sewn book lists every one of its pieces" {
  set_time_limit(120s)
  link = Link { ..most_small_pages, sections: "equal", binding: "sewn_24", folds: "ahuesado.folio" }
  tab = open_link(link)
  tab.click("Ahuesado")
  pieces = tab.texts(css(".piece-pages li"))
  expect pieces.size == 204 and pieces[198] == "793–794 with 815–816"
}

test "a field's hint doesn't move the controls below it" {
  set_time_limit(120s)
  tab = open_tab("/")
  before = tab.bounding_box("Gray")
  tab.type("Copies", "many")
  expect tab.bounding_box("Gray") == before
  tab.click("Gray")
  expect tab.count(css("h3")) == 3 and tab.value("Copies") == "many"
}
