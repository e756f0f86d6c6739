import ./catalog { Stock }
import ./samples { sample_paper }

fn sizes(outcome: Outcome) -> List<Int> {
  if outcome is :offered(quote) { quote.sections.sizes() } else { [] }
}

test "the last section shrinks to fit, unless the sections have to be equal" {
  expect sizes(try_fold(Job { pages: 38 }, sample_paper(), :octavo)) == [16, 16, 8]
  equal = Job { pages: 38, has_equal_sections: true }
  expect sizes(try_fold(equal, sample_paper(), :octavo)) == [16, 16, 16]
}

test "the last section stays whole if a smaller one would open another pack" {
  proof_copy = Job { pages: 20, copies: 1, spoilage: 0 }
  expect sizes(try_fold(proof_copy, sample_paper(pack_size: 1), :octavo)) == [16, 16]
}

test "the cheapest fold is recommended, and at the same price the one with fewest sections" {
  // Folios take 693 sheets, and sections of 32 take 990.
  expect recommend(Job {}, sample_paper(pack_size: 100))?.sections.main == Fold.folio
  expect recommend(Job {}, sample_paper(pack_size: 1000))?.sections.sizes() == [32, 32, 24]
}

test "nothing is recommended for a page that is too large for the sheet" {
  expect recommend(Job { width: 400, height: 300 }, sample_paper()) is none
}

// A slow model, which shares no arithmetic with the rules. It lays pieces down one at a time.
fn count_fitting(length: Int, side: Int, margin: Int) -> Int {
  var count = 0
  while margin + (count + 1) * length <= side - margin { count += 1 }
  count
}

// Each fold as its leaves across, its leaves along the spine and its heaviest paper.
const model_folds = [(2, 1, 400), (2, 2, 170), (2, 3, 140), (4, 2, 130), (4, 3, 100), (4, 4, 90)]

// The pages in a section and the pieces from a sheet, for each fold that works.
fn model_yields(job: Job, paper: Paper) -> List<(Int, Int)> {
  sheet = paper.sheet
  is_long = sheet.grain == :horizontal
  (with_grain, across_grain) = if is_long {
    (sheet.width, sheet.height)
  } else {
    (sheet.height, sheet.width)
  }

  var yields = List<(Int, Int)>()
  for (across, along, heaviest) in model_folds {
    (wide, tall) = (across * (job.width + job.trim), along * (job.trim + job.height + job.trim))
    if paper.grams > heaviest or max(wide, tall) > job.press.long_side { continue }
    if wide > job.press.short_side and tall > job.press.short_side { continue }
    count = count_fitting(tall, with_grain, job.sheet_margin)
      * count_fitting(wide, across_grain, job.sheet_margin)
    if count > 0 { yields.push((2 * across * along, count)) }
  }

  yields
}

fn model_packs(job: Job, paper: Paper) -> Int? {
  var books: Int = job.copies
  while (books - job.copies) * 100 < job.copies * job.spoilage { books += 1 }

  yields = model_yields(job, paper)
  var sheet_counts = List<Int>()
  for (size, per_sheet) in yields {
    var full = 0, left: Int = job.pages
    while left > size { (full, left) = (full + 1, left - size) }
    sheet_counts.push(((full + 1) * books + per_sheet - 1) / per_sheet)
    if job.has_equal_sections { continue }
    for (last_size, last_per_sheet) in yields {
      if not (left <= last_size < size) { continue }
      main_sheets = (full * books + per_sheet - 1) / per_sheet
      sheet_counts.push(main_sheets + (books + last_per_sheet - 1) / last_per_sheet)
    }
  }

  sheet_counts.min().map(sheets => (sheets + paper.pack_size - 1) / paper.pack_size)
}

test "any job costs as many packs as the model finds" (job: Job, stock: Stock) {
  expect recommend(job, stock.paper)?.packs == model_packs(job, stock.paper)
}

type UsualSide = Int where 90 <= it <= 260

test "so does a book of a usual size, on every paper" (
  job: Job,
  width: UsualSide,
  height: UsualSide,
) {
  usual = Job { ..job, width, height }
  for stock in Stock.all {
    expect recommend(usual, stock.paper)?.packs == model_packs(usual, stock.paper)
  }
}
