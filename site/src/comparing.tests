// The Compare view.
import test_tabs { css, open_tab }
import ./helpers { Link, give, open_link }

with test_tabs

test "ticked papers stand side by side whatever the filters, with what each costs above the cheapest" {
  tab = open_tab("/")
  for paper in ["Alerce", "Pluma", "Ascensor"] { tab.click("Compare {paper}") }
  tab.click("Gray")
  tab.click("Compare (3)")
  expect tab.texts(css("h3")) == ["Pluma", "Ascensor", "Alerce"]
  expect tab.texts(css(".verdict"))
    == ["The cheapest of these", "CLP 32,000 more", "CLP 106,900 more"]
  expect tab.count(css("[data-stock=pluma] .blank")) == 6
  expect tab.count(css("[data-stock=ascensor] .piece")) == 3

  tab.click("Compare Pluma")
  expect tab.texts(css(".verdict")) == ["The cheapest of these", "CLP 74,900 more"]
  tab.click("Books")
  tab.click("Clear filters")
  expect tab.is_checked("Compare Alerce") and not tab.is_checked("Compare Pluma")
}

test "papers that tie for the lowest cost are each the cheapest" {
  tab = open_tab("/")
  give(tab, "Ahuesado", "700")
  give(tab, "Roneo", "800")
  for paper in ["Ahuesado", "Roneo", "Pluma"] { tab.click("Compare {paper}") }
  tab.click("Compare (3)")
  expect tab.texts(css("h3")) == ["Ahuesado", "Roneo", "Pluma"]
  expect tab.texts(css(".cost")) == ["CLP 0", "CLP 0", "CLP 127,600"]
  expect tab.texts(css(".verdict"))
    == ["The cheapest of these", "The cheapest of these", "CLP 127,600 more"]
}

test "an empty comparison says how to fill it" {
  tab = open_tab("/")
  tab.click("Compare Pluma")
  tab.click("Compare Pluma")
  tab.click("Compare (0)")
  expect tab.has_text(css(".empty"), "Tick “Compare” on a few papers")
}

test "a ticked paper leaves the comparison while the page is too large for it" {
  tab = open_tab("/")
  tab.click("Compare Junco")
  tab.type("Page height", "440")
  expect tab.is_visible("Compare (0)")
  tab.type("Page height", "200")
  expect tab.is_visible("Compare (1)")
}

test "on a laptop, the compared papers' names and figures are in sight, above their pictures" {
  set_time_limit(120s)
  tab = open_link(Link { shortlist: "ahuesado.alerce.pluma" })
  (width, height) = each((1400, 1000), (1280, 720))
  tab.resize(width, height)
  tab.click("Compare (3)")
  expect tab.texts(css("h3")) == ["Ahuesado", "Pluma", "Alerce"]
  expect tab.bounding_box(css("h1")).y >= 0.0 and not tab.overflows_horizontally(css(".lineup"))

  pictures = tab.bounding_boxes(css(".lineup .picture"))
  figures = tab.bounding_boxes(css(".lineup :is(.verdict, h3, dd, .cost, .packs)"))
  expect (pictures.size, figures.size) == (3 * 2, 3 * 8)
  for box in figures {
    foot = box.y + box.height
    expect foot <= F64(height) and pictures.all(picture => foot <= picture.y)
  }
}
