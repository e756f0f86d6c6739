// A slow model of the search, written from README.md. It shares no arithmetic or table with the
// rules: it lays pieces down one at a time, lists every way to make the book, and sifts the list.
import ./binding { Binding }
import ./job { Job }
import ./paper { Paper }
import ./quote { Quote }

// One way to make the book.
pub data Way {
  pieces: List<Int>,
  sections: List<Int>,
  blank_pages: Int,
  sheets: Int,
  packs: Int,
  cost: Int,
}

// The same figures from a real quote, to compare with the model's.
pub fn way_of(quote: Quote) -> Way {
  Way {
    pieces: quote.pieces.sizes(),
    sections: quote.sections(),
    blank_pages: quote.pieces.blank_pages,
    sheets: quote.sheets,
    packs: quote.packs,
    cost: quote.cost(),
  }
}

fn count_fitting(length: Int, side: Int, margin: Int) -> Int {
  var count = 0
  while margin + (count + 1) * length <= side - margin { count += 1 }
  count
}

// Each fold as its leaves across, its leaves along the spine and its heaviest paper.
const folds = [(2, 1, 400), (2, 2, 170), (2, 3, 140), (4, 2, 130), (4, 3, 100), (4, 4, 90)]

// The pages in a piece and the pieces from a sheet, for each fold that works.
fn yields(job: Job, paper: Paper) -> List<(Int, Int)> {
  sheet = paper.sheet
  (with_grain, across_grain) = match sheet.grain {
    :horizontal => (sheet.width, sheet.height)
    :vertical => (sheet.height, sheet.width)
  }

  (short_side, long_side) = match job.press {
    :full_sheet => (800, 1200)
    :half_sheet => (520, 740)
    :digital => (330, 480)
    :risograph => (297, 420)
  }

  var found = List<(Int, Int)>()
  for (across, along, heaviest) in folds {
    (wide, tall) = (across * (job.width + job.trim), along * (job.trim + job.height + job.trim))
    if paper.grams > heaviest or max(wide, tall) > long_side { continue }
    if wide > short_side and tall > short_side { continue }
    count = count_fitting(tall, with_grain, job.sheet_margin)
      * count_fitting(wide, across_grain, job.sheet_margin)
    if count > 0 { found.push((2 * across * along, count)) }
  }

  found
}

fn sewn_size(binding: Binding) -> Int? { (try binding.name.strip_prefix("sewn_")).to_int() }

// The pieces of each section, from the outside in. Each one wraps those that came before it.
fn nested(pieces: [Int], binding: Binding) -> List<List<Int>> {
  var done = List<List<Int>>(), open = List<Int>()
  for piece in pieces {
    open.insert(0, piece)
    if binding == :as_folded or open.sum() == sewn_size(binding) {
      done.push(replace(edit open, []))
    }
  }

  if not open.is_empty() { done.push(open) }
  done
}

// Leafs through the book, in to the middle of each section and out again, numbering its pages.
pub fn pages_on_pieces(pieces: [Int], binding: Binding) -> List<List<List<Int>>> {
  var book = List<List<List<Int>>>(), page = 0
  for section in nested(pieces, binding) {
    var numbered = section.map(_ => List<Int>())
    inward = List.filled_by(section.size, depth => depth)
    for depth in inward + inward.reversed() {
      for _ in 0..section[depth] / 2 {
        page += 1
        numbered[depth].push(page)
      }
    }

    book.push(numbered)
  }

  book
}

fn priced(job: Job, paper: Paper, pieces: [Int], sheets: Int) -> Way {
  sections = nested(pieces, job.binding).map(section => section.sum())
  from_the_shelf = min(sheets, Int(paper.on_hand))
  packs = (sheets - from_the_shelf + paper.pack_size - 1) / paper.pack_size
  blank_pages = sections.sum() - job.pages
  Way { pieces, sections, blank_pages, sheets, packs, cost: packs * paper.pack_price }
}

fn can_bind(pages: Int, binding: Binding, paper: Paper) -> Bool {
  tenths = (F64(pages * paper.caliper) / 200.0).round()
  binding == :as_folded or tenths <= 30.0 or (binding == :stapled and tenths <= 50.0)
}

fn all_ways(job: Job, paper: Paper) -> List<Way> {
  var books: Int = job.copies
  while (books - job.copies) * 100 < job.copies * job.spoilage { books += 1 }

  sewn = sewn_size(job.binding)
  var pages: Int = job.pages
  while job.has_equal_sections and sewn is some(section) and pages % section != 0 { pages += 1 }

  working = yields(job, paper)
  var ways = List<Way>()
  for (size, per_sheet) in working {
    if sewn is some(section) and section / size * size != section { continue }
    var full = List<Int>(), left = pages
    while left > size {
      full.push(size)
      left -= size
    }

    shared_sheets = ((full.size + 1) * books + per_sheet - 1) / per_sheet
    ways.push(priced(job, paper, full + [size], shared_sheets))

    // A book of one smaller piece is listed under that piece's own fold.
    if job.has_equal_sections or full.is_empty() { continue }
    for (last_size, last_per_sheet) in working {
      if not (left <= last_size < size) { continue }
      main_sheets = (full.size * books + per_sheet - 1) / per_sheet
      last_sheets = (books + last_per_sheet - 1) / last_per_sheet
      ways.push(priced(job, paper, full + [last_size], main_sheets + last_sheets))
    }
  }

  ways.filter(way => way.sections.all(section => can_bind(section, job.binding, paper)))
}

fn keep_least(edit ways: List<Way>, figure: fn(Way) -> Int) {
  least = ways.map(way => figure(way)).min()
  ways.retain(way => figure(way) == least)
}

fn best_of(take ways: List<Way>) -> Way? {
  keep_least(edit ways, way => way.cost)
  keep_least(edit ways, way => way.pieces.size)
  keep_least(edit ways, way => way.blank_pages)
  keep_least(edit ways, way => way.sheets)
  keep_least(edit ways, way => way.pieces[0])
  expect ways.size <= 1
  ways.pop()
}

pub fn best_buy(job: Job, paper: Paper) -> Way? { best_of(all_ways(job, paper)) }

pub fn best_in_pieces_of(pages: Int, job: Job, paper: Paper) -> Way? {
  best_of(all_ways(job, paper).filter(way => way.pieces[0] == pages))
}

// The most copies that can be made in the same pieces without buying another pack.
pub fn longest_run(way: Way, job: Job, paper: Paper) -> Int {
  for copies in job.copies..10_000 {
    longer = all_ways(Job { ..job, copies: copies + 1 }, paper)
    if longer.any(other => other.pieces == way.pieces and other.packs > way.packs) { return copies }
  }

  10_000
}
