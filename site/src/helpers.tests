// The steps and readings that several of the page's test files share.
import test_tabs { BrowserTab, css, open_tab }

// A plan in a link's own words, which starts as the book that the page opens with. It's spelled
// here and not by rules/link, so that a test fails if bookmarks or kept plans would lose their
// meaning.
pub data Link {
  width: Int = 135,
  height: Int = 205,
  pages: Int = 82,
  copies: Int = 300,
  spoilage: Int = 10,
  trim: Int = 5,
  sheet_margin: Int = 10,
  press: Text = "full_sheet",
  sections: Text = "mixed",
  binding: Text = "as_folded",
  // These list papers, as in "alerce.quarto", "alerce.pluma" and "alerce.117".
  folds: Text = "",
  shortlist: Text = "",
  on_hand: Text = "",
}

// The browser keeps a plan as this text too.
pub fn Link.text(self) -> Text {
  numbers = "{@width}.{@height}.{@pages}.{@copies}.{@spoilage}.{@trim}.{@sheet_margin}"
  start = "{numbers}-{@press}-{@sections}-{@folds}-{@shortlist}"
  if not @on_hand.is_empty() { return "{start}-{@binding}-{@on_hand}-v3" }
  if @binding == "as_folded" { "{start}-v1" } else { "{start}-{@binding}-v2" }
}

pub fn Link.address(self, document: Str = "", language: Str? = none) -> Text {
  choice = if language is some(name) { "lang={name}&" } else { "" }
  "/{document}?{choice}plan={@text()}"
}

pub fn open_link(link: Link, language: Str? = none) -> BrowserTab {
  open_tab(link.address(language: language))
}

pub fn open_bound(binding: Str) -> BrowserTab {
  tab = open_tab("/")
  tab.type("Binding", binding)
  tab
}

pub const partners_link = Link { pages: 64, press: "digital", sections: "equal" }

pub const damaged_plan = "135.205.64"
pub const damage_warning = "That link is damaged, so this isn't the book that it was made for."

// Few papers can make a book this tall, so the page is quick to draw.
pub const tall_book = Link { width: 400, height: 500, pages: 8 }

pub const smallest_job = Link {
  width: 50,
  height: 50,
  pages: 1,
  copies: 1,
  spoilage: 0,
  trim: 0,
  sheet_margin: 0,
}

pub const most_small_pages = Link { ..smallest_job, pages: 800, copies: 10_000, spoilage: 100 }

pub const largest_job = Link {
  ..most_small_pages,
  width: 300,
  height: 500,
  trim: 30,
  sheet_margin: 30,
}

// Tabs of one browser share what it keeps. `open_tab` uses the first of these unless it's told.
pub const same_browser = "tab"
pub const other_browser = "phone"

pub fn open_copied_link(tab: BrowserTab, browser: Str) -> BrowserTab {
  tab.click(label(tab, "Copy link", "Copiar enlace"))
  expect (tab.copied() else "").ends_with(tab.address())
  open_tab(tab.address(), browser: browser)
}

// A control's label in the language that the tab is in.
pub fn label(tab: BrowserTab, english: Str, spanish: Str) -> Text {
  if tab.is_visible("Español") { english } else { spanish }
}

pub fn resize_to_phone(tab: BrowserTab) { tab.resize(360, 740) }

// Upright paper, in pixels inside a browser's usual margins. A4 is narrower, and Letter is shorter.
pub const a4_width = 718
pub const a4_height = 1046
pub const letter_height = 979

pub fn print_on_a4_or_letter(tab: BrowserTab) {
  tab.resize(a4_width, letter_height)
  tab.set_printing(true)
}

// Opens a paper, types in its Sheets on hand, and closes it.
pub fn give(tab: BrowserTab, paper: Str, entry: Str) {
  tab.click(paper)
  tab.type("Sheets on hand", entry)
  tab.click("Close")
}

// Opens a paper, presses the fold with that many pages, and closes it.
pub fn choose_fold(tab: BrowserTab, paper: Str, pages: Int) {
  tab.click(paper)
  tab.click(css("[data-pages='{pages}']"))
  tab.click("Close")
}

// A figure's digits are the same in either language.
pub fn digits_of(text: Str) -> Text { text.bytes.filter(byte => byte.is_digit()).utf8_lossy() }

pub table Figure | selector: Str {
  mark           | ".chosen"
  on_hand        | ".on-hand"
  sections       | "dl > :nth-child(1) dd"
  blank_pages    | "dl > :nth-child(2) dd"
  sheets         | "dl > :nth-child(3) dd"
  waste          | "dl > :nth-child(4) dd"
  nesting        | ".nested"
  cost           | ".cost"
  packs          | ".packs"
}

// Those of the figures that a paper's card has, in the card's order, which is the table's above.
pub fn card(tab: BrowserTab, stock: Str, figures: [Figure]) -> List<Text> {
  selectors = figures.map(figure => figure.selector).join(", ")
  tab.texts(css("[data-stock={stock}] :is({selectors})"))
}

pub fn purchase(tab: BrowserTab, stock: Str) -> List<Text> {
  card(tab, stock, [:on_hand, :sheets, :cost, :packs])
}

// Ahuesado's purchase for the book that the page opens with, by its sheets on hand.
pub const with_none: List<Text> = ["693", "CLP 115,500", "3 packs of 250"]
pub const with_200: List<Text> = ["200 on hand", "693", "CLP 77,000", "2 packs of 250"]

pub const with_200_for_250_copies: List<Text> = [
  "200 on hand", "578", "CLP 77,000", "2 packs of 250",
]
