// The books that pass the filters, and a word about the papers that aren't among them.
import locale
import messages
import widgets/tabs
import ../rules/binding { Binding }
import ../rules/catalog { Stock }
import ../rules/job { Job }
import ../rules/search
import ../rules/listing { Book, Filter, Order }
import ./book_picture { BookPicture }
import ./card { Card }
import ./comparison { Comparison }
import ./diagram { Legend, SheetPicture }
import ./filters { OrderSelect }
import ./ledger { Ledger }

table Say                           | text: Literal? {
  views                             | `Views`
  books                             | `Books`
  diagrams                          | `Cutting`
  ledger                            | `Table`
  comparison(count: Int)            | `Compare ({count})`
  count(shown: Int, total: Int)     | `{shown} of {total} papers`
  none_fit                          | `No paper can make this book with the grain along its spine. Try a smaller page, less trim or a larger press.`
  none_bind                         | `No paper can make this book with this binding. Try another binding.`
  none_match                        | `No paper passes all of your filters.`
  show_all                          | `Show every paper`
  unusable(papers: Text)            | `No fold of this page fits with the grain on {papers}.`
  too_thick_to_sew(papers: Text)    | `Too thick to sew: {papers}.`
  too_thick_to_staple(papers: Text) | `Too thick to staple: {papers}.`
}

Say is translated

type Tab = books | diagrams | ledger | comparison

fn tab_name(tab: Tab, compared: Int) -> Text {
  match tab {
    :books => say(:books)
    :diagrams => say(:diagrams)
    :ledger => say(:ledger)
    :comparison => say(:comparison(compared))
  }
}

pub view Results(
  job: Job,
  books: [Book],
  shortlist: [Stock],
  edit filter: Filter,
  on.open: Stock,
  on.toggle: Stock,
) {
  var tab = Tab.books
  var order = Order.cheapest
  live shown = listing.browse(books, @filter, @order)
  live compared = listing.browse(books, Filter {}, @order).filter(book => shortlist.has(book.stock))
  live spine_scale = listing.spine_scale(books)
  live too_thick = Stock.all.filter(stock => search.is_left_out_as_too_thick(job, stock.paper))

  <div class="toolbar">
    <tabs.Tabs
      id="views"
      aria-label={say(:views)}
      items={Tab.all}
      selected={@tab}
      on.select={@tab = value}
    >
      view label(item) { {tab_name(item, @compared.size)} }
    </tabs.Tabs>
    <div class="row end">
      if @tab != :comparison {
        <p class="count muted" role="status">{say(:count(@shown.size, Stock.all.size))}</p>
      }
      if @tab != :ledger { <OrderSelect order={edit @order}/> }
    </div>
  </div>
  <Unusable books={books} too_thick={@too_thick} binding={job.binding}/>
  <tabs.Panel id="views" class="panel">
    if books.is_empty() {
      <div class="empty">
        <p>
          {say(if @too_thick.is_empty() { :none_fit } else { :none_bind })}
        </p>
      </div>
    } else if @tab == :comparison {
      <Comparison
        books={@compared}
        spine_scale={@spine_scale}
        on.open={on.open(value)}
        on.toggle={on.toggle(value)}
      />
    } else if @shown.is_empty() {
      <div class="empty">
        <p>{say(:none_match)}</p>
        <button on.click={@filter = Filter {}}>{say(:show_all)}</button>
      </div>
    } else if @tab == :ledger {
      // The table has its own order, and leaves rows that tie as they're given.
      <Ledger books={listing.browse(books, @filter, :cheapest)} on.open={on.open(value)}/>
    } else {
      if @tab == :diagrams { <Legend/> }
      <ul class="cards">
        for book in @shown {
          <Card
            book={book}
            is_shortlisted={shortlist.has(book.stock)}
            on.open={on.open(book.stock)}
            on.toggle={on.toggle(book.stock)}
          >
            if @tab == :diagrams {
              <SheetPicture quote={book.quote}/>
            } else {
              <BookPicture book={book} thickest={@spine_scale}/>
            }
          </Card>
        }
      </ul>
    }
  </tabs.Panel>
}

view Unusable(books: [Book], too_thick: [Stock], binding: Binding) {
  unfit = Stock.all.filter(
    stock => not too_thick.has(stock) and not books.any(book => book.stock == stock)
  )

  if 0 < unfit.size < Stock.all.size {
    <p class="unusable alert">{say(:unusable(titles(unfit)))}</p>
  }
  if not too_thick.is_empty() {
    papers = titles(too_thick)
    <p class="unusable alert">
      {say(
        if binding == :stapled { :too_thick_to_staple(papers) } else { :too_thick_to_sew(papers) }
      )}
    </p>
  }
}

fn titles(stocks: [Stock]) -> Text { locale.list(stocks.map(stock => Text(stock.title))) }
