// What it takes to print a job with a given pair of layouts: the sheets, the packs and their cost.
import ./job { Job }
import ./layout { Fold, Layout }
import ./paper { Paper, SheetsOnHand }
import ./pieces { Pieces }
import ./sections { can_be_bound, is_thin_enough, is_too_thick, section_sizes }

part proofs/quote

// Some sheets that are all cut in the same way, and the pieces they give each book and the run.
pub data Cut { layout: Layout, per_book: Int, pieces: Int, sheets: Int }

// Only this file can make a Quote, so every one that the page shows keeps these claims.
pub type Quote {
  pub readonly job: Job,
  pub readonly paper: Paper,
  pub readonly pieces: Pieces,
  pub readonly main: Cut,
  // This is none if the last piece is folded like the others, and so shares their sheets.
  pub readonly last: Cut?,
  pub readonly sheets: Int,
  // Those to buy, once the sheets on hand have been used.
  pub readonly packs: Int,
}
  claim @pieces.pages == @job.pages and @pieces.pages_to_hold == @job.pages_to_hold()
  claim if @job.binding.sewn_in is some(size) { size % @pieces.main.pages == 0 }
  claim if @job.has_equal_sections { @pieces.last == @pieces.main }
  claim can_be_bound(@job.pages + @pieces.blank_pages, @job.binding, @paper)
  claim is_just_enough(@main, @job, @paper) and @main.layout.fold == @pieces.main
  claim match @last {
    some(last) => {
      is_just_enough(last, @job, @paper)
        and last.layout.fold == @pieces.last
        and @pieces.last != @pieces.main
        and @main.per_book == @pieces.main_count
        and last.per_book == 1
        and @sheets == @main.sheets + last.sheets
    }
    none => {
      @pieces.last == @pieces.main
        and @main.per_book == @pieces.main_count + 1
        and @sheets == @main.sheets
    }
  }
  claim @sheets <= @paper.on_hand + @packs * @paper.pack_size
  claim @packs == 0 or @paper.on_hand + (@packs - 1) * @paper.pack_size < @sheets
  // This is a step, which keeps areas and costs from overflowing. The largest job prints 20,000
  // each of 204 pieces, which are 800 pages sewn in equal 24s.
  claim 0 <= @packs <= @sheets and 1 <= @sheets <= 20_000 * 204

// This is none if the last layout's fold can't end the book, or the book would be too thick to
// bind.
pub fn quote_for(paper: Paper, main: Layout, last: Layout) -> Quote? {
  proved require main.job == last.job and main.sheet == paper.sheet and last.sheet == paper.sheet
  proved require main.job.binding.adds_up_from(main.fold.pages)
  proved require if main.job.has_equal_sections { last.fold == main.fold }
  claim if result is some(quote) {
    quote.job == main.job
      and quote.paper == paper
      and quote.pieces.main == main.fold
      and quote.pieces.last == last.fold
  }

  claim (result is not none) == makes_a_book(main.job, paper, main.fold, last.fold)

  job = main.job
  divided = try pieces.divide(job, main.fold, last.fold)
  if is_too_thick(divided, job.binding, paper) { return none }

  are_alike = last.fold == main.fold
  main_cut = cut_for(main, if are_alike { divided.count() } else { divided.main_count })
  last_cut: Cut? = if are_alike { none } else { cut_for(last, 1) }

  sheets = main_cut.sheets + (last_cut?.sheets else 0)
  packs = max(0, sheets - paper.on_hand).ceil_div(paper.pack_size)
  Quote { job, paper, pieces: divided, main: main_cut, last: last_cut, sheets, packs }
}

// Sheets are cut before they are printed, so pieces with the same fold can share one.
fn cut_for(layout: Layout, count: Int) -> Cut {
  pieces = count * layout.job.copies_to_print()
  Cut { layout, per_book: count, pieces, sheets: pieces.ceil_div(layout.pieces_per_sheet()) }
}

pub fn Quote.cuts(self) -> List<Cut> {
  // The workshop is given a diagram for every piece and every sheet.
  claim result.sum(cut => cut.per_book) == @pieces.main_count + 1
  claim result.sum(cut => cut.sheets) == @sheets
  claim result.sum(cut => cut.per_book * cut.layout.fold.pages) == @job.pages + @pieces.blank_pages
  claim every cut in result { is_just_enough(cut, @job, @paper) }

  if @last is some(last) { [@main, last] } else { [@main] }
}

// The number of pages in each section as it's bound, from the front of the book to the back.
pub fn Quote.sections(self) -> List<Int> {
  claim result == section_sizes(@pieces, @job.binding)
  claim if @job.has_equal_sections {
    every size in result { size == (@job.binding.sewn_in else result[0]) }
  }

  claim every size in result { is_thin_enough(size, @job.binding, @paper) }

  // The blank pages come last, so no section is wholly blank.
  claim result.last() is some(size) and @pieces.blank_pages < size

  section_sizes(@pieces, @job.binding)
}

// A piece of four pages is folded only at its spine. A larger one has folds that the trim opens.
pub fn Quote.has_closed_folds(self) -> Bool {
  @job.trim == 0 and @pieces.sizes().any(pages => pages > 4)
}

pub fn Quote.has_nothing_to_buy(self) -> Bool {
  claim result == (@sheets <= @paper.on_hand)

  @packs == 0
}

// What's on the shelf once the packs have come.
pub fn Quote.sheets_available(self) -> Int { @paper.on_hand + @packs * @paper.pack_size }

pub fn Quote.spare_sheets(self) -> Int {
  claim @sheets + result == @paper.on_hand + @packs * @paper.pack_size
  claim result >= 0 and (@packs == 0 or result < @paper.pack_size)

  @sheets_available() - @sheets
}

pub fn Quote.cost(self) -> Int {
  claim result == @packs * @paper.pack_price

  // The press never budgets less than the sheets that it lacks are worth, or a whole pack more.
  spec lacking = if @sheets > @paper.on_hand { @sheets - @paper.on_hand } else { 0 }
  spec price = @paper.pack_price
  spec size = @paper.pack_size
  claim (result - price) * size < lacking * price <= result * size

  @packs * @paper.pack_price
}

// What the claims above are measured by.

// The cut is for this job and paper, and would be short of pieces with one sheet fewer.
spec fn is_just_enough(cut: Cut, job: Job, paper: Paper) -> Bool {
  per_sheet = cut.layout.pieces_per_sheet()
  cut.layout.job == job
    and cut.layout.sheet == paper.sheet
    and cut.pieces == cut.per_book * job.copies_to_print()
    and (cut.sheets - 1) * per_sheet < cut.pieces <= cut.sheets * per_sheet
}

// The pieces hold the book, any smaller one isn't alone, and they're thin enough to bind.
pub spec fn makes_a_book(job: Job, paper: Paper, main: Fold, last: Fold) -> Bool {
  wanted = job.pages_to_hold()
  pages = (wanted - 1) / main.pages * main.pages + last.pages
  (last == main or (last.pages < main.pages < wanted))
    and pages >= wanted
    and can_be_bound(pages, job.binding, paper)
}

// The rest of this file makes the same promises from the printer's side, in books and not in
// sheets.

// Whether these sheets give every piece of that many books.
pub spec fn can_make(quote: Quote, books: Int, main_sheets: Int, last_sheets: Int) -> Bool {
  per_sheet = quote.main.layout.pieces_per_sheet()
  match quote.last {
    some(last) => {
      main_sheets * per_sheet >= books * quote.pieces.main_count
        and last_sheets * last.layout.pieces_per_sheet() >= books
    }
    none => (main_sheets + last_sheets) * per_sheet >= books * (quote.pieces.main_count + 1)
  }
}

spec fn covers_spoilage(job: Job, books: Int) -> Bool {
  100 * (books - job.copies) >= job.copies * job.spoilage
}

pub proof fn the_paper_never_runs_out(quote: Quote) {
  spec books = quote.job.copies_to_print()
  claim covers_spoilage(quote.job, books)
  claim 0 <= quote.main.sheets <= quote.sheets_available()
  claim can_make(quote, books, quote.main.sheets, quote.sheets_available() - quote.main.sheets)
}

// However the sheets are shared between the two cuts, the run can't be made from fewer packs.
pub proof fn no_pack_stays_sealed(quote: Quote, books: Int, main_sheets: Int, last_sheets: Int) {
  require covers_spoilage(quote.job, books) and can_make(quote, books, main_sheets, last_sheets)
  claim quote.packs == 0
    or main_sheets + last_sheets > quote.paper.on_hand + (quote.packs - 1) * quote.paper.pack_size

  if quote.last is some(last) {
    no_sheet_is_spare(quote.main, quote, books, main_sheets)

    // The smaller piece has sheets of its own, so it needs the same step.
    no_sheet_is_spare(last, quote, books, last_sheets)
  } else {
    no_sheet_is_spare(quote.main, quote, books, main_sheets + last_sheets)
  }
}
