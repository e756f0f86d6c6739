// The papers that can't make the book, and what the page says of them.
import test_tabs { css, open_tab }
import ./helpers { Link, open_bound, open_link }

with test_tabs

test "papers whose sheets are too small are named, and not offered" {
  // The spine is 450 mm with its trim, and Junco has 440 mm along its grain.
  tab = open_tab("/")
  tab.type("Page width", "230")
  tab.type("Page height", "440")
  expect tab.texts(css(".unusable")) == ["No fold of this page fits with the grain on Junco."]
  expect tab.texts(css(".count")) == ["20 of 21 papers"]

  tab.type("Press", "Risograph, 297 × 420 mm")
  expect tab.has_text(css(".empty"), "No paper can make this book") and tab.count(css("h3")) == 0
}

test "the catalog names the papers that are too thick to sew" {
  tab = open_bound("Sewn in 32s")
  expect tab.texts(css(".count, .unusable"))
    == ["18 of 21 papers", "Too thick to sew: Miel de Ulmo, Trapo, and Alpaca."]
}

test "it names them apart from a paper that doesn't fit, even one that's thick too" {
  tab = open_bound("Sewn in 32s")
  tab.type("Page width", "240")
  expect tab.texts(css(".unusable")) == [
    "No fold of this page fits with the grain on Trapo.",
    "Too thick to sew: Miel de Ulmo and Alpaca.",
  ]
}

test "fewer papers can be stapled as the book grows, until another binding is suggested" {
  tab = open_bound("Stapled")
  expect tab.count(css(".paper-card")) == 9
  expect tab.texts(css("[data-stock=papaya] .spine")) == ["5.0 mm"]
  tab.type("Pages", "160")
  expect tab.texts(css("h3")) == ["Volantín"]
  tab.type("Pages", "161")
  expect tab.texts(css(".count, .empty"))
    == ["0 of 21 papers", "No paper can make this book with this binding. Try another binding."]
  expect tab.count(css(".unusable")) == 1
}

test "another binding isn't suggested when no paper fits anyway" {
  link = Link { width: 230, height: 440, pages: 161, press: "risograph", binding: "stapled" }
  tab = open_link(link)
  expect tab.has_text(css(".empty"), "Try a smaller page") and tab.count(css(".unusable")) == 0
}
