// The steps and readings that several of the page's test files share.
import test_tabs { BrowserTab, css, open_tab }

// Tabs of one browser share what it keeps. `open_tab` uses the first of these unless it's told.
pub const same_browser = "tab"
pub const other_browser = "phone"

pub fn open_copied_link(tab: BrowserTab, browser: Str) -> BrowserTab {
  tab.click(label(tab, "Copy link", "Copiar enlace"))
  expect (tab.copied() else "").ends_with(tab.address())
  open_tab(tab.address(), browser: browser)
}

// A control's label in the language that the tab is in.
pub fn label(tab: BrowserTab, english: Str, spanish: Str) -> Text {
  if tab.is_visible("Español") { english } else { spanish }
}

// Opens a paper, types in its Sheets on hand, and closes it.
pub fn give(tab: BrowserTab, paper: Str, entry: Str) {
  tab.click(paper)
  tab.type("Sheets on hand", entry)
  tab.click("Close")
}

// Opens a paper, presses the fold with that many pages, and closes it.
pub fn choose_fold(tab: BrowserTab, paper: Str, pages: Int) {
  tab.click(paper)
  tab.click(css("[data-pages='{pages}']"))
  tab.click("Close")
}

// A figure's digits are the same in either language.
pub fn digits_of(text: Str) -> Text { text.bytes.filter(byte => byte.is_digit()).utf8_lossy() }

pub table Figure | selector: Str {
  mark           | ".chosen"
  on_hand        | ".on-hand"
  sections       | "dl > :nth-child(1) dd"
  blank_pages    | "dl > :nth-child(2) dd"
  sheets         | "dl > :nth-child(3) dd"
  waste          | "dl > :nth-child(4) dd"
  nesting        | ".nested"
  cost           | ".cost"
  packs          | ".packs"
}

// Those of the figures that a paper's card has, in the card's order, which is the table's above.
pub fn card(tab: BrowserTab, stock: Str, figures: [Figure]) -> List<Text> {
  selectors = figures.map(figure => figure.selector).join(", ")
  tab.texts(css("[data-stock={stock}] :is({selectors})"))
}

pub fn purchase(tab: BrowserTab, stock: Str) -> List<Text> {
  card(tab, stock, [:on_hand, :sheets, :cost, :packs])
}

// Ahuesado's purchase for the book that the page opens with, by its sheets on hand.
pub const with_none: List<Text> = ["693", "CLP 115,500", "3 packs of 250"]
pub const with_200: List<Text> = ["200 on hand", "693", "CLP 77,000", "2 packs of 250"]

pub const with_200_for_250_copies: List<Text> = [
  "200 on hand", "578", "CLP 77,000", "2 packs of 250",
]
