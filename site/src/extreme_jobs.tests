// The smallest and the largest jobs that can be entered.
import test_tabs { css }
import ./helpers {
  Link, largest_job, most_small_pages, open_link, print_on_a4_or_letter, resize_to_phone,
  smallest_job,
}

with test_tabs

test "the smallest and the largest jobs can be drawn" {
  set_time_limit(120s)
  job = each(smallest_job, most_small_pages, largest_job)
  tab = open_link(Link { ..job, shortlist: "ahuesado" })
  tab.click("Compare (1)")
  tab.click("Ahuesado")
  expect tab.count(css("dialog .piece")) > 0 and tab.count(css(".total")) == 1
}

test "the most sheets on hand fit a phone and don't widen the table, in the extreme jobs" {
  set_time_limit(120s)
  tab = open_link(each(smallest_job, largest_job))
  tab.resize(1280, 800)
  tab.click("Table")
  width = tab.bounding_box(css(".ledger table")).width
  tab.click("Ahuesado")
  tab.type("Sheets on hand", "10000")
  expect tab.is_visible("10,000 on hand") and tab.bounding_box(css(".ledger table")).width == width
  resize_to_phone(tab)
  expect tab.count(css(".total")) == 1 and not tab.overflows_horizontally(css("dialog"))
}

test "the longest stapled book's page map stays in its column, on a phone and in print" {
  set_time_limit(120s)
  link = Link { pages: 160, press: "risograph", binding: "stapled", shortlist: "volantin" }
  tab = open_link(link, language: "es-CL")
  resize_to_phone(tab)
  tab.click("Comparar (1)")
  expect not tab.overflows_horizontally(css(".page-map"))
    and not tab.overflows_horizontally(css("html"))
  tab.click("Volantín")
  expect not tab.overflows_horizontally(css("dialog"))

  print_on_a4_or_letter(tab)
  page_map = tab.bounding_box(css("dialog .gathering"))
  expect page_map.x + page_map.width < tab.bounding_box(css(".cuts")).x
}

test "the largest sewn book lists every one of its pieces" {
  set_time_limit(120s)
  link = Link { ..most_small_pages, sections: "equal", binding: "sewn_24", folds: "ahuesado.folio" }
  tab = open_link(link)
  tab.click("Ahuesado")
  pieces = tab.texts(css(".piece-pages li"))
  expect pieces.size == 204 and pieces[198] == "793–794 with 815–816"
}
