import test_tabs { BrowserTab, css, open_tab }

with test_tabs

fn ends(tab: BrowserTab, selector: Str) -> List<Text> {
  ["x1", "y1", "x2", "y2"].map(name => tab.attribute(css(selector), name) else "")
}

test "a long-grain sheet is drawn with its spines and its grain lying down" {
  tab = open_tab("/")
  tab.click("Cutting")
  card = "[data-stock=ahuesado]"
  expect tab.texts(css("{card} .picture strong")) == ["77 × 110 cm, long grain"]
  expect tab.has_text(css(card), "10 pieces of 4 pages from each sheet")
  expect tab.count(css("{card} .piece[width='215'][height='280']")) == 10
  expect ends(tab, "{card} g:nth-of-type(10) .spine-fold") == ["875", "430", "1080", "430"]
  expect tab.attribute(css("{card} .grain"), "transform") is none
}

test "the same sheet in short grain is drawn with them upright" {
  tab = open_tab("/")
  tab.click("Cutting")
  card = "[data-stock=ascensor]"
  expect tab.texts(css("{card} .picture strong")) == ["77 × 110 cm, short grain"]
  expect tab.count(css("{card} .sheet[width='1100'][height='770']")) == 1
  expect tab.count(css("{card} .piece[width='280'][height='645']")) == 3
  expect tab.count(css("{card} .spread[width='270'][height='205']")) == 9
  expect tab.count(css("{card} .crease")) == 6
  expect ends(tab, "{card} g:nth-of-type(2) line:first-of-type") == ["430", "15", "430", "220"]
  expect tab.attribute(css("{card} .grain"), "transform") == "matrix(0 1 1 0 0 0)"
}

test "a card draws the main fold, and not the last section's" {
  tab = open_tab("/")
  tab.click("Cutting")
  expect tab.count(css("[data-stock=alerce] .piece[width='430'][height='560']")) == 2
}
