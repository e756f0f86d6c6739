// Sewn and stapled books.
import test_tabs { BrowserTab, css, open_tab }
import ./helpers { Link, card, choose_fold, open_bound, open_link, other_browser }

with test_tabs

fn makeup(tab: BrowserTab, stock: Str) -> List<Text> {
  card(tab, stock, [:mark, :sections, :blank_pages, :sheets, :nesting, :packs])
}

test "a sewn book's sections are those that are sewn, in every view and drawing" {
  tab = open_bound("Sewn in 16s")
  figures: List<Text> = ["5 × 16 + 4", "2", "693", "nested from 21 × 4", "3 packs of 250"]
  expect makeup(tab, "ahuesado") == figures
  expect tab.texts(css("[data-stock=ahuesado] .cost")) == ["CLP 115,500"]
  expect tab.count(css("[data-stock=ahuesado] .folded")) == 6

  tab.click("Compare Ahuesado")
  tab.click("Compare (1)")
  expect makeup(tab, "ahuesado") == figures
  expect (tab.count(css(".gathering")), tab.count(css(".gathering:first-child i"))) == (6, 16)
  expect (tab.count(css(".blank")), tab.count(css(".gathering:last-child .blank"))) == (2, 2)

  tab.click("Table")
  expect tab.texts(css("tbody tr", showing: "Ahuesado"))
    == ["Ahuesado 90% 4.5 mm 6 2 693 41% 3 CLP 115,500"]
  tab.click("Ahuesado")
  expect tab.is_visible("6 sections hold 84 pages, with 2 left blank at the end.")
}

test "wording that means a piece says so, unless the book is as folded" {
  (binding, word) = each(("As folded", "section"), ("Sewn in 16s", "piece"), ("Stapled", "piece"))
  tab = open_bound(binding)
  tab.click("Ahuesado")
  expect tab.texts(css("[data-pages='4'] strong")) == ["4-page {word}s"]
  expect tab.is_visible("Print 330 of each {word}: 300 for the run and 30 for spoilage.")
}

test "a fold that can't be bound says why, unless an earlier refusal applies" {
  (binding, paper, pages, reason) = each(
    ("Sewn in 16s", "Ahuesado", 12, "Doesn't add up to a section"),
    ("Sewn in 16s", "Ahuesado", 24, "Doesn't add up to a section"),
    ("Sewn in 16s", "Ahuesado", 32, "Doesn't add up to a section"),
    ("Sewn in 32s", "Alerce", 32, "Too many folds for a paper this heavy"),
    ("Sewn in 16s", "Alerce", 32, "Too many folds for a paper this heavy"),
    ("Stapled", "Alameda", 32, "Too thick to staple"),
  )
  tab = open_bound(binding)
  tab.click(paper)
  expect tab.texts(css("[data-pages='{pages}']:disabled small")) == [reason]
}

test "a fold whose blank pages make its section too thick can't be sewn" {
  // On Miel de Ulmo, 28 pages are 2.8 mm and 32 are 3.2. A piece of 12 doesn't fit this press.
  tab = open_link(Link { height: 240, pages: 28, press: "half_sheet", binding: "sewn_32" })
  tab.click("Miel de Ulmo")
  expect tab.texts(css("[data-pages='16']:disabled small")) == ["Too thick to sew"]
}

test "equal sewn sections are filled out, even with wholly blank pieces" {
  tab = open_bound("Sewn in 16s")
  tab.click("Keep all sections equal")
  expect makeup(tab, "ahuesado") == ["6 × 16", "14", "990", "4 packs of 250"]
  expect tab.texts(css("[data-stock=ahuesado] .spine")) == ["5.2 mm"]

  choose_fold(tab, "Ahuesado", 4)
  expect makeup(tab, "ahuesado")
    == ["Your fold", "6 × 16", "14", "792", "nested from 24 × 4", "4 packs of 250"]
  expect tab.texts(css("[data-stock=ahuesado] .spine")) == ["5.2 mm"]
}

test "the best buy is the best of the ways that are thin enough to staple" {
  tab = open_tab("/")
  spine = css("[data-stock=alameda] .spine")
  expect makeup(tab, "alameda")[0] == "2 × 32 + 24" and tab.texts(spine) == ["5.1 mm"]
  tab.type("Binding", "Stapled")
  expect makeup(tab, "alameda")
    == ["1 × 84", "2", "867", "nested from 5 × 16 + 4", "4 packs of 250"]
  expect tab.texts(spine) == ["4.9 mm"]
}

test "a pressed fold outlasts a change of binding, and gives way while it's refused" {
  tab = open_tab("/")
  tab.type("Copies", "400")
  choose_fold(tab, "Bond Puerto", 32)

  tab.type("Binding", "Sewn in 16s")
  expect makeup(tab, "bond_puerto")
    == ["5 × 16 + 4", "2", "924", "nested from 21 × 4", "2 packs of 500"]
  tab.click("Bond Puerto")
  expect tab.is_enabled("Follow the best buy")
  tab.click("Close")

  tab.type("Binding", "Stapled")
  expect makeup(tab, "bond_puerto")
    == ["Your fold", "1 × 88", "6", "1,320", "nested from 2 × 32 + 24", "3 packs of 500"]
  tab.click("Bond Puerto")
  expect pieces_of(tab, 1) == ["1–12 with 77–88", "13–28 with 61–76", "29–60"]
}

test "the note about slitting goes by the pieces, and not the sections" {
  tab = open_bound("Sewn in 16s")
  tab.type("Page trim", "0")
  expect makeup(tab, "alerce")[0] == "5 × 16 + 4" and makeup(tab, "alpaca")[0] == "5 × 16 + 4"
  expect makeup(tab, "alpaca")[3] == "nested from 21 × 4"
  for (paper, is_closed) in [("Alerce", true), ("Alpaca", false)] {
    tab.click(paper)
    expect tab.is_visible("The folds stay closed, and must be slit by hand.") == is_closed
    tab.click("Close")
  }
}

fn pieces_of(tab: BrowserTab, section: Int) -> List<Text> {
  tab.texts(css(".bound-section:nth-of-type({section}) li"))
}

fn expect_workings(tab: BrowserTab, binding: Str, sections: Str, creep: Str) {
  expect tab.texts(css(".binding li")) == [
    "Binding: {binding}.",
    "Sections: {sections}.",
    "Creep: {creep}. The middle pages come out that much narrower.",
  ]
}

test "the open paper gives the binding, the creep and the pages on each piece" {
  tab = open_bound("Sewn in 16s")
  tab.click("Ahuesado")
  expect_workings(tab, "Sewn in 16s", "5 × 16 + 4, nested from 21 × 4", "0.3 mm")
  expect tab.texts(css("dialog h4")) == List.filled_by(6, index => "Section {index + 1}")
  expect pieces_of(tab, 1) == ["1–2 with 15–16", "3–4 with 13–14", "5–6 with 11–12", "7–10"]
  expect pieces_of(tab, 6) == ["81–84"]

  for step in ["Close", "Keep all sections equal", "Ahuesado"] { tab.click(step) }
  expect_workings(tab, "Sewn in 16s", "6 × 16", "0.3 mm")
  expect pieces_of(tab, 6) == ["81–96"]

  tab.click("Close")
  tab.type("Binding", "As folded")
  tab.click("Ahuesado")
  expect tab.count(css(".binding, .piece-pages, .nested")) == 0
}

test "a smaller piece is listed outside the last section, and a half in the creep goes up" {
  tab = open_bound("Sewn in 32s")
  expect makeup(tab, "alerce")
    == ["2 × 32 + 20", "2", "867", "nested from 5 × 16 + 4", "7 packs of 125"]
  tab.click("Alerce")
  expect_workings(tab, "Sewn in 32s", "2 × 32 + 20, nested from 5 × 16 + 4", "1.1 mm")
  expect pieces_of(tab, 1) == ["1–8 with 25–32", "9–24"]
  expect pieces_of(tab, 3) == ["65–66 with 83–84", "67–82"]
}

test "sections of 24 are nested from pieces of 8, and a smaller piece wraps the last" {
  tab = open_bound("Sewn in 24s")
  expect card(tab, "alerce", [:sections, :sheets, :nesting, :cost])
    == ["3 × 24 + 12", "867", "nested from 10 × 8 + 4", "CLP 234,500"]
  tab.click("Alerce")
  expect_workings(tab, "Sewn in 24s", "3 × 24 + 12, nested from 10 × 8 + 4", "0.8 mm")
  expect pieces_of(tab, 4) == ["73–74 with 83–84", "75–82"]
}

test "only pieces of 4 add up to sections of 20" {
  tab = open_bound("Sewn in 20s")
  expect card(tab, "alerce", [:sections, :nesting]) == ["4 × 20 + 4", "nested from 21 × 4"]
  tab.click("Alerce")
  expect_workings(tab, "Sewn in 20s", "4 × 20 + 4, nested from 21 × 4", "0.6 mm")
  for pages in [8, 12, 16, 24] {
    expect tab.texts(css("[data-pages='{pages}']:disabled small"))
      == ["Doesn't add up to a section"]
  }
}

test "a smaller piece wraps the whole of a stapled book" {
  tab = open_bound("Stapled")
  tab.click("Alameda")
  expect_workings(tab, "Stapled", "1 × 84, nested from 5 × 16 + 4", "2.3 mm")
  expect pieces_of(tab, 1) == [
    "1–2 with 83–84", "3–10 with 75–82", "11–18 with 67–74", "19–26 with 59–66", "27–34 with 51–58",
    "35–50",
  ]
}

fn expect_chapbook(tab: BrowserTab) {
  expect tab.value("Binding") == "stapled"
  expect makeup(tab, "ahuesado") == ["1 × 48", "0", "165", "nested from 12 × 4", "1 pack of 250"]
  expect tab.texts(css(".unusable, [data-stock=ahuesado] .spine"))
    == ["Too thick to staple: Trapo and Alpaca.", "2.6 mm"]
  tab.click("Ahuesado")
  expect_workings(tab, "Stapled", "1 × 48, nested from 12 × 4", "1.2 mm")
  pieces = pieces_of(tab, 1)
  expect pieces.size == 12 and pieces[0] == "1–2 with 47–48" and pieces[11] == "23–26"
}

test "a stapled chapbook is the same after a reload, by its link and as the kept plan" {
  tab = open_link(Link { width: 148, height: 210, pages: 48, copies: 100, press: "risograph" })
  tab.type("Binding", "Stapled")
  expect_chapbook(tab)
  tab.reload()
  expect_chapbook(tab)
  expect_chapbook(open_tab(tab.address(), browser: other_browser))
  expect_chapbook(open_tab("/"))
}

test "a bound book's order keeps its form" {
  tab = open_bound("Sewn in 16s")
  tab.click("Ahuesado")
  tab.click("Copy the order")
  expect tab.copied() == """
    Papelera Cerro Arriba, Valparaíso
    Ahuesado, 80 g/m², 77 × 110 cm, long grain
    3 packs of 250 sheets: CLP\u{a0}115,500
    For 300 copies of 82 pages, 135 × 205 mm
    """
}
