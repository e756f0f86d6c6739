// The claims stop at the rules. These follow a job from the form to what's shown for every paper.
import test_tabs { BrowserTab, css, open_tab }
import ./rules/catalog { Stock }
import ./rules/job { Job }
import ./rules/model { Way }

with test_tabs

// No two numbers are the same, so a field that's tied to the wrong one changes the figures.
const entered = Job {
  width: 110,
  height: 170,
  pages: 73,
  copies: 450,
  spoilage: 8,
  trim: 4,
  sheet_margin: 17,
  press: :half_sheet,
}

fn open_with_job() -> BrowserTab {
  tab = open_tab("/")
  tab.type("Page width", "{entered.width}")
  tab.type("Page height", "{entered.height}")
  tab.type("Pages", "{entered.pages}")
  tab.type("Copies", "{entered.copies}")
  tab.type("Spoilage", "{entered.spoilage}")
  tab.type("Page trim", "{entered.trim}")
  tab.type("Sheet trim", "{entered.sheet_margin}")
  tab.type("Press", "Small offset, 520 × 740 mm")
  tab
}

fn modeled(stock: Stock) -> Way {
  model.best_buy(entered, stock.paper) else panic("every paper can make this book")
}

fn spine_text(stock: Stock) -> Text {
  tenths = (modeled(stock).sections.sum() / 2 * stock.paper.caliper + 50) / 100
  "{tenths / 10}.{tenths % 10} mm"
}

fn waste_text(stock: Stock) -> Text {
  (way, sheet) = (modeled(stock), stock.paper.sheet)
  in_books = entered.copies * way.sections.sum() / 2 * entered.width * entered.height
  "{(100.0 - 100.0 * F64(in_books) / F64(way.sheets * sheet.width * sheet.height)).to_fixed(0)}%"
}

fn makeup_text(sections: [Int]) -> Text {
  alike = sections.count(pages => pages == sections[0])
  "{alike} × {sections[0]}" + sections[alike..].map(pages => " + {pages}").join("")
}

test "every card has the model's figures, each under its own name" {
  set_time_limit(120s)
  tab = open_with_job()
  for stock in Stock.all {
    way = modeled(stock)
    expect tab.texts(css("[data-stock={stock.name}] :is(.spine, h3, dt, dd, .cost, .packs)")) == [
      spine_text(stock),
      stock.title,
      "Sections",
      makeup_text(way.sections),
      "Blank pages",
      "{way.blank_pages}",
      "Sheets",
      way.sheets.with_commas(),
      "Waste",
      waste_text(stock),
      "CLP {way.cost.with_commas()}",
      "{way.packs.with_noun("pack", "packs")} of {stock.paper.pack_size}",
    ]
  }
}

test "so does every row of the table" {
  set_time_limit(120s)
  tab = open_with_job()
  tab.click("Table")
  expect tab.texts(css("thead th"))
    == ["Paper", "Opacity", "Spine", "Sections", "Blank pages", "Sheets", "Waste", "Packs", "Cost"]
  expect tab.count(css("tbody tr:has(button)")) == Stock.all.size

  cells = tab.texts(css("tbody tr:has(button) > *"))
  for row, stock in Stock.all.sorted_by(stock => modeled(stock).cost) {
    way = modeled(stock)
    expect cells[9 * row..9 * (row + 1)] == [
      stock.title,
      "{stock.paper.opacity}%",
      spine_text(stock),
      "{way.sections.size}",
      "{way.blank_pages}",
      way.sheets.with_commas(),
      waste_text(stock),
      "{way.packs}",
      "CLP {way.cost.with_commas()}",
    ]
  }
}

test "every paper's longest run is the model's, and says which folds it's for" {
  set_time_limit(120s)
  tab = open_with_job()
  tab.click("Table")
  for stock in Stock.all {
    most = model.longest_run(modeled(stock), entered, stock.paper)
    sentence = "With these folds, the same packs would cover {most.with_commas()} copies."
    tab.click(stock.title)
    expect tab.texts(css("dialog p", showing: "would cover"))
      == if most > entered.copies { [sentence] } else { [] }
    tab.click("Close")
  }
}
