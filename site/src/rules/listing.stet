// The catalog as the books that it would make, and how they are narrowed down and put in order.
import ./catalog { Stock }
import ./job { Job }
import ./layout { Fold }
import ./measures
import ./paper { Paper, Shade, SheetsOnHand }
import ./quote { Quote, the_same_folds_need_no_more_packs }
import ./search { Omission }

// Only a chosen fold makes a book differ from the best buy, but a choice may be the best buy too.
pub data Book { key stock: Stock, quote: Quote, differs_from_best_buy: Bool }

// A fold that someone chose is used while it works for the job, and otherwise the recommended one.
pub fn book_on(stock: Stock, job: Job, chosen: Fold?, on_hand: SheetsOnHand = 0) -> Book? {
  claim (result is none) == (search.recommend(job, stock.paper.with_on_hand(on_hand)) is none)
  claim if result is some(book) {
    book.stock == stock and search.is_for(book.quote, job, stock.paper.with_on_hand(on_hand))
  }

  claim (result is none) == every fold in Fold.all { not search.is_usable(job, stock.paper, fold) }
  claim if result is some(book) { follows_choice(book, chosen) }
  claim if result is some(book) and book.differs_from_best_buy {
    not search.is_best_buy(book.quote)
  }

  proof search.sheets_on_hand_change_no_refusal(job, stock.paper, on_hand)
  paper = stock.paper.with_on_hand(on_hand)
  recommended = try search.recommend(job, paper)
  if chosen is some(fold) and search.try_fold(job, paper, fold) is :offered(quote) {
    return Book { stock, quote, differs_from_best_buy: fold != recommended.pieces.main }
  }

  Book { stock, quote: recommended, differs_from_best_buy: false }
}

// A book is the best that its chosen fold allows, and is the best buy unless it says otherwise.
spec fn follows_choice(book: Book, chosen: Fold?) -> Bool {
  quote = book.quote
  is_as_chosen = if chosen is some(fold) and search.is_usable(quote.job, quote.paper, fold) {
    quote.pieces.main == fold and search.is_best_for_its_fold(quote)
  } else {
    not book.differs_from_best_buy
  }

  is_as_chosen and (book.differs_from_best_buy or search.is_best_buy(quote))
}

pub fn books_for(
  job: Job,
  folds: Map<Stock, Fold>,
  on_hand: Map<Stock, SheetsOnHand>,
) -> List<Book> {
  claim never panics

  // Each paper counts its own sheets on hand, and no other paper's.
  claim every book in result {
    paper = Paper { ..book.stock.paper, on_hand: on_hand.get(book.stock) else 0 }
    search.is_for(book.quote, job, paper) and follows_choice(book, folds.get(book.stock))
  }

  // No paper that could make the book is missing.
  claim every stock in Stock.all {
    every fold in Fold.all {
      if search.is_usable(job, stock.paper, fold) {
        any book in result { book.stock == stock }
      }
    }
  }

  Stock.all.filter_map(
    stock => book_on(stock, job, folds.get(stock), on_hand: on_hand.get(stock) else 0)
  )
}

// The papers that `books_for` leaves out, in the catalog's order, each with its reason.
pub fn left_out(job: Job) -> List<(Stock, Omission)> {
  claim never panics
  claim every (stock, omission) in result { search.why_left_out(job, stock.paper) == omission }
  claim every stock in Stock.all {
    if search.why_left_out(job, stock.paper) is some(omission) { result.has((stock, omission)) }
  }

  Stock.all.filter_map(stock => (stock, try search.why_left_out(job, stock.paper)))
}

// Whether or not a fold is chosen, finding more sheets never raises the cost or loses the paper.
pub proof fn more_on_hand_never_costs_more(
  stock: Stock,
  job: Job,
  chosen: Fold?,
  fewer: SheetsOnHand,
  more: SheetsOnHand,
) {
  require fewer <= more
  claim if book_on(stock, job, chosen, on_hand: fewer) is some(before) {
    book_on(stock, job, chosen, on_hand: more) is some(after)
      and after.quote.cost() <= before.quote.cost()
  }

  search.sheets_on_hand_change_no_refusal(job, stock.paper, fewer)
  search.sheets_on_hand_change_no_refusal(job, stock.paper, more)
  if book_on(stock, job, chosen, on_hand: fewer) is some(before) {
    the_same_folds_need_no_more_packs(before.quote, more)
  }
}

// With no shades, any will do. The limits on the spine are in tenths of a millimeter.
pub data Filter {
  shades: List<Shade> = [],
  least_opacity: Int? = none,
  thinnest: Int? = none,
  thickest: Int? = none,
}

pub fn Filter.toggle(edit self, shade: Shade) {
  claim every other: Shade {
    (@shades.has(other) != (old @shades).has(other)) == (other == shade)
  }

  claim identical(self, Filter { ..old self, shades: @shades })

  if @shades.has(shade) { @shades.retain(other => other != shade) } else { @shades.push(shade) }
}

pub fn Filter.allows(self, book: Book) -> Bool {
  claim result == is_wanted(book, self)

  (paper, spine) = (book.quote.paper, measures.spine(book.quote))
  if @least_opacity is some(least) and paper.opacity < least { return false }
  if @thinnest is some(least) and spine < least { return false }
  if @thickest is some(most) and spine > most { return false }
  @shades.is_empty() or @shades.has(paper.shade)
}

// What the filters promise. A figure that is shown at a limit is within it.
spec fn is_wanted(book: Book, filter: Filter) -> Bool {
  (paper, spine) = (book.quote.paper, measures.spine(book.quote))
  (filter.shades.size == 0 or any shade in filter.shades { shade == paper.shade })
    and paper.opacity >= (filter.least_opacity else 0)
    and (filter.thinnest else spine) <= spine <= (filter.thickest else spine)
}

pub type Order = cheapest | least_waste | fewest_blanks | thinnest | thickest | most_opaque

fn Order.score(self, quote: Quote) -> Int {
  match self {
    :cheapest => quote.cost()
    :least_waste => measures.waste(quote)
    :fewest_blanks => quote.pieces.blank_pages
    :thinnest => measures.spine(quote)
    :thickest => -measures.spine(quote)
    :most_opaque => -quote.paper.opacity
  }
}

// What each order's name promises. It checks `score`, and so mustn't call it.
spec fn may_precede(first: Quote, second: Quote, order: Order) -> Bool {
  (lesser, greater) = match order {
    :cheapest => (first.cost(), second.cost())
    :least_waste => (measures.waste(first), measures.waste(second))
    :fewest_blanks => (first.pieces.blank_pages, second.pieces.blank_pages)
    :thinnest => (measures.spine(first), measures.spine(second))
    :thickest => (measures.spine(second), measures.spine(first))
    :most_opaque => (Int(second.paper.opacity), Int(first.paper.opacity))
  }

  lesser < greater or (lesser == greater and first.cost() <= second.cost())
}

// Of two books that tie, the cheaper comes first.
pub fn browse(books: [Book], filter: Filter, order: Order) -> List<Book> {
  claim never panics

  // No paper is shown twice.
  claim is_permutation(result, books.filter(book => filter.allows(book)))

  // No paper that was asked for is hidden, and none that was ruled out is shown.
  claim every book in books {
    if is_wanted(book, filter) { result.has(book) }
  }

  claim every book in result { is_wanted(book, filter) }

  // They come in the order that's named.
  claim every i in 1..result.size { may_precede(result[i - 1].quote, result[i].quote, order) }

  var shown = books.filter(book => filter.allows(book))
  shown.sort_by(book => (order.score(book.quote), book.quote.cost()))
  shown
}

// A length that every spine fits in, for drawings and sliders. It is a whole number of millimeters,
// counted in tenths, and is at least 5 mm so that a pamphlet still looks thin.
pub fn spine_scale(books: [Book]) -> Int {
  claim never panics
  claim result > 0 and every book in books { measures.spine(book.quote) <= result }

  thickest = books.map(book => measures.spine(book.quote)).max() else 0
  max(50, thickest.ceil_div(10) * 10)
}
