// What the browser keeps for a visit with no link, whichever tab or link each change is made in.
import test_tabs { BrowserTab, css, open_tab }

with test_tabs

const sewn_link = "/?plan=135.205.82.300.10.5.10-full_sheet-mixed---sewn_16-v2"

fn give(tab: BrowserTab, paper: Str, entry: Str) {
  tab.click(paper)
  tab.type("Sheets on hand", entry)
  tab.click("Close")
}

// Any sheets on hand, and then its cost and packs.
fn card(tab: BrowserTab, stock: Str) -> List<Text> {
  tab.texts(css("[data-stock={stock}] :is(.on-hand, .cost, .packs)"))
}

fn open_copied_link(tab: BrowserTab) -> BrowserTab {
  tab.click("Copy link")
  expect (tab.copied() else "").ends_with(tab.address())
  open_tab(tab.address())
}

const with_200: List<Text> = ["200 on hand", "CLP 77,000", "2 packs of 250"]
const with_none: List<Text> = ["CLP 115,500", "3 packs of 250"]

test "a tick in an older tab is kept, and so is the count that another tab entered" {
  (older, counting) = (open_tab("/"), open_tab("/"))
  give(counting, "Ahuesado", "200")
  counting.close()
  older.click("Compare Pluma")
  expect card(older, "ahuesado") == with_none

  visit = open_tab("/")
  expect visit.is_checked("Compare Pluma") and card(visit, "ahuesado") == with_200
}

test "a count that's entered on an old link joins those that are kept, and the link has its own" {
  tab = open_tab("/")
  give(tab, "Ahuesado", "200")
  tab.visit(sewn_link)
  give(tab, "Alerce", "117")
  expect card(tab, "ahuesado") == with_none and card(open_copied_link(tab), "ahuesado") == with_none

  visit = open_tab("/")
  expect visit.value("Binding") == "sewn_16" and card(visit, "ahuesado") == with_200
  expect card(visit, "alerce") == ["117 on hand", "CLP 201,000", "6 packs of 125"]
}

test "sheets that have been used don't come back by a link that still has them" {
  tab = open_tab("/")
  give(tab, "Ahuesado", "200")
  link = tab.address()
  give(tab, "Ahuesado", "")
  tab.visit(link)
  tab.click("Compare Roneo")
  expect card(tab, "ahuesado") == with_200

  visit = open_tab("/")
  expect visit.is_checked("Compare Roneo") and card(visit, "ahuesado") == with_none
}

test "an entry is kept even if its tab already had that count" {
  give(open_tab("/"), "Ahuesado", "200")
  give(open_tab(sewn_link), "Ahuesado", each("0", ""))
  expect card(open_tab("/"), "ahuesado") == with_none
}

test "the counts in a plan that an earlier version kept outlast a change on a link" {
  kept = "135.205.82.250.10.5.10-full_sheet-mixed---as_folded-ahuesado.200-v3"
  open_tab("/").store(:local, "plan", kept)
  expect card(open_tab("/"), "ahuesado") == with_200
  open_tab(sewn_link).click("Compare Pluma")
  expect card(open_tab("/"), "ahuesado") == with_200
}
