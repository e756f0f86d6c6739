// The cutting diagrams show the shapes that are proved to fit.
import test_tabs { BrowserTab, css, open_tab }
import ./helpers { Link, open_link }
import ./rules/catalog { Stock }
import ./rules/cutting { Line, Rect }
import ./rules/job { Job }
import ./rules/layout { Fold, Layout }
import ./rules/listing

with test_tabs

fn ends(tab: BrowserTab, selector: Str) -> List<Text> {
  ["x1", "y1", "x2", "y2"].map(name => tab.attribute(css(selector), name) else "")
}

test "a long-grain sheet is drawn with its spines and its grain lying down" {
  tab = open_tab("/")
  tab.click("Cutting")
  card = "[data-stock=ahuesado]"
  expect tab.texts(css("{card} .picture strong")) == ["77 × 110 cm, long grain"]
  expect tab.has_text(css(card), "10 pieces of 4 pages from each sheet")
  expect tab.count(css("{card} .piece[width='215'][height='280']")) == 10
  expect ends(tab, "{card} g:nth-of-type(10) .spine-fold") == ["875", "430", "1080", "430"]
  expect tab.attribute(css("{card} .grain"), "transform") is none

  // The fibers are the dashes of a line that runs across them.
  expect ends(tab, "{card} .fibers[stroke-width='1100']") == ["550", "0", "550", "770"]
}

test "the same sheet in short grain is drawn with them upright" {
  tab = open_tab("/")
  tab.click("Cutting")
  card = "[data-stock=ascensor]"
  expect tab.texts(css("{card} .picture strong")) == ["77 × 110 cm, short grain"]
  expect tab.count(css("{card} .sheet[width='1100'][height='770']")) == 1
  expect tab.count(css("{card} .piece[width='280'][height='645']")) == 3
  expect tab.count(css("{card} .spread[width='270'][height='205']")) == 9
  expect tab.count(css("{card} .crease")) == 6
  expect ends(tab, "{card} g:nth-of-type(2) line:first-of-type") == ["430", "15", "430", "220"]
  expect tab.attribute(css("{card} .grain"), "transform") == "matrix(0 1 1 0 0 0)"
  expect ends(tab, "{card} .fibers[stroke-width='770']") == ["385", "0", "385", "1100"]
}

test "Cutting and Compare draw each of a book's cuts, with its sheets and its pages" {
  tab = open_tab("/")
  for control in ["Compare Alerce", "Compare Ahuesado", each("Cutting", "Compare (2)")] {
    tab.click(control)
  }

  expect tab.texts(css("[data-stock=alerce] figcaption b"))
    == ["825 sheets cut for 16 pages", "42 sheets cut for 4 pages"]
  expect tab.count(css("[data-stock=alerce] .main-cut .piece[width='430'][height='560']")) == 2
  expect tab.count(css("[data-stock=alerce] .last-cut .piece[width='215'][height='280']")) == 8
  expect tab.texts(css("[data-stock=ahuesado] figcaption b")) == ["693 sheets cut for 4 pages"]
}

// The selector finds each of these rectangles, and no other.
fn expect_rects(tab: BrowserTab, selector: Str, rects: [Rect]) {
  expect tab.count(css(selector)) == rects.size
  missing = rects.filter(rect => {
    place = "[x='{rect.x}'][y='{rect.y}'][width='{rect.width}'][height='{rect.height}']"
    tab.count(css(selector + place)) == 0
  })

  expect missing == []
}

fn expect_lines(tab: BrowserTab, selector: Str, lines: [Line]) {
  expect tab.count(css(selector)) == lines.size
  missing = lines.filter(line => {
    place = "[x1='{line.x1}'][y1='{line.y1}'][x2='{line.x2}'][y2='{line.y2}']"
    tab.count(css(selector + place)) == 0
  })

  expect missing == []
}

fn all_spreads(layout: Layout) -> List<Rect> {
  cutting.pieces(layout).flat_map(piece => cutting.spreads(layout, piece))
}

// The diagram has just the shapes that the claims in rules/cutting are about.
fn expect_drawn(tab: BrowserTab, within: Str, layout: Layout) {
  (pieces, spreads) = (cutting.pieces(layout), all_spreads(layout))
  expect_rects(tab, "{within} .sheet", [cutting.whole_sheet(layout)])
  expect_rects(tab, "{within} .piece", pieces)
  expect_rects(tab, "{within} .trim", pieces)
  expect_rects(tab, "{within} .spread", spreads)
  expect_lines(tab, "{within} .spine-fold", spreads.map(spread => cutting.spine_of(layout, spread)))
  expect_lines(tab, "{within} .crease", pieces.flat_map(piece => cutting.creases(layout, piece)))
}

test "the workshop's two diagrams have each piece where it is to be cut" {
  tab = open_tab("/")
  tab.click("Alerce")
  (main, last) = (".cuts figure:first-child", ".cuts figure:last-child")
  expect_rects(tab, "{main} .sheet", [Rect { x: 0, y: 0, width: 960, height: 660 }])
  expect_rects(tab, "{main} .piece", [10, 440].map(x => Rect { x, y: 10, width: 430, height: 560 }))

  folios =
    [10, 290].flat_map(y => [10, 225, 440, 655].map(x => Rect { x, y, width: 215, height: 280 }))
  expect_rects(tab, "{last} .piece", folios)
}

test "every card draws just the shapes that are proved to fit" {
  set_time_limit(120s)
  link = Link { width: 148, height: 210, pages: 41, copies: 50, trim: 3, sheet_margin: 12 }
  tab = open_link(link)
  tab.click("Cutting")
  job = Job { width: 148, height: 210, pages: 41, copies: 50, trim: 3, sheet_margin: 12 }
  for stock in Stock.all {
    book = listing.book_on(stock, job, none) else panic("every paper can make this book")
    (figure, cuts) = ("[data-stock={stock.name}] figure", book.quote.cuts())
    expect tab.texts(css("{figure} b"))
      == cuts.map(cut => "{cut.sheets} sheets cut for {cut.layout.fold.pages} pages")
    for position, cut in cuts {
      expect_drawn(tab, "{figure}:nth-of-type({position + 1})", cut.layout)
    }
  }
}

test "so does an open paper, with each fold and either grain" {
  set_time_limit(120s)
  stock = each(Stock.ahuesado, Stock.ascensor)
  tab = open_link(Link { width: 110, height: 170, pages: 41, copies: 50, trim: 4, sheet_margin: 7 })
  tab.click(stock.title)
  job = Job { width: 110, height: 170, pages: 41, copies: 50, trim: 4, sheet_margin: 7 }
  for fold in Fold.all {
    tab.click(css("[data-pages='{fold.pages}']"))
    book = listing.book_on(stock, job, fold) else panic("every fold can make this book")
    expect tab.count(css(".cuts figure")) == book.quote.cuts().size
    for position, cut in book.quote.cuts() {
      expect_drawn(tab, ".cuts figure:nth-child({position + 1})", cut.layout)
    }
  }
}

// Where the browser has put some shapes, in millimeters from the corner of a sheet 1100 mm wide.
fn measure(tab: BrowserTab, within: Str, shapes: Str) -> List<Rect> {
  sheet = tab.bounding_box(css("{within} .sheet"))
  tab.bounding_boxes(css("{within} {shapes}")).map(box => {
    found = [box.x - sheet.x, box.y - sheet.y, box.width, box.height].map(
      pixels => (pixels * 1100.0 / sheet.width).round().to_int() else panic("no sheet shows")
    )
    Rect { x: found[0], y: found[1], width: found[2], height: found[3] }
  })
}

fn encloses(outer: Rect, inner: Rect) -> Bool {
  outer.x <= inner.x <= inner.x + inner.width <= outer.x + outer.width
    and outer.y <= inner.y <= inner.y + inner.height <= outer.y + outer.height
}

// A transform, a style or the view box could move a shape whose coordinates are right.
test "on screen and in print, the whole sheet shows to scale, with its arrow along the spines" {
  set_time_limit(120s)
  stock = each(Stock.ahuesado, Stock.ascensor)
  book = listing.book_on(stock, Job {}, none) else panic("every paper can make this book")
  tab = open_tab("/")
  tab.click("Cutting")
  expect_shown(tab, "[data-stock={stock.name}]", book.quote.main.layout)
  tab.click(stock.title)
  tab.set_printing(true)
  expect_shown(tab, ".cuts figure:first-child", book.quote.main.layout)
}

fn expect_shown(tab: BrowserTab, within: Str, layout: Layout) {
  (sheet, spreads) = (Rect { x: 0, y: 0, width: 1100, height: 770 }, all_spreads(layout))
  expect measure(tab, within, ".sheet") == [sheet]
  expect measure(tab, within, ".piece") == cutting.pieces(layout)
  expect measure(tab, within, ".spread") == spreads

  (frame, arrow) = (measure(tab, within, "svg")[0], measure(tab, within, ".arrow")[0])
  expect encloses(frame, sheet) and encloses(frame, arrow)
  spines_are_upright = measure(tab, within, ".spine-fold").map(spine => spine.height > spine.width)
  expect spines_are_upright == List.filled(spreads.size, arrow.height > arrow.width)
}
