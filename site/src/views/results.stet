// The books that pass the filters, and a word about the papers that aren't among them.
import locale
import messages
import widgets/tabs
import ../rules/catalog { Stock }
import ../rules/shelf { Book, Filter, Order }
import ./book_picture { BookPicture }
import ./card { Card }
import ./comparison { Comparison }
import ./diagram { Legend, SheetPicture }
import ./filters { OrderSelect }
import ./ledger { Ledger }

table Say                       | text: Literal? {
  views                         | `Views`
  books                         | `Books`
  diagrams                      | `Cutting`
  ledger                        | `Table`
  comparison(count: Int)        | `Compare ({count})`
  count(shown: Int, total: Int) | `{shown} of {total} papers`
  none_fit                      | `No paper can make this book with the grain along its spine. Try a smaller page, less trim or a larger press.`
  none_match                    | `No paper passes all of your filters.`
  show_all                      | `Show every paper`
  unusable(papers: Text)        | `No fold of this page fits with the grain on {papers}.`
}

Say is translated

type Tab = books | diagrams | ledger | comparison

fn tab_name(tab: Tab, compared: Int) -> Text {
  match tab {
    :books => say(:books)
    :diagrams => say(:diagrams)
    :ledger => say(:ledger)
    :comparison => say(:comparison(compared))
  }
}

pub view Results(
  books: [Book],
  shortlist: [Stock],
  edit filter: Filter,
  on.open: Stock,
  on.toggle: Stock,
) {
  var tab = Tab.books
  var order = Order.cheapest
  live shown = shelf.browse(books, @filter, @order)
  live compared = shelf.browse(books, Filter {}, @order).filter(book => shortlist.has(book.stock))
  live spine_scale = shelf.spine_scale(books)

  <div class="toolbar">
    <tabs.Tabs
      id="views"
      aria-label={say(:views)}
      items={Tab.all}
      selected={@tab}
      on.select={@tab = value}
    >
      view label(item) { {tab_name(item, @compared.size)} }
    </tabs.Tabs>
    <div class="row end">
      if @tab != :comparison {
        <p class="count muted" role="status">{say(:count(@shown.size, Stock.all.size))}</p>
      }
      if @tab != :ledger { <OrderSelect order={edit @order}/> }
    </div>
  </div>
  <Unusable books={books}/>
  <tabs.Panel id="views" class="panel">
    if books.is_empty() {
      <div class="empty"><p>{say(:none_fit)}</p></div>
    } else if @tab == :comparison {
      <Comparison
        books={@compared}
        spine_scale={@spine_scale}
        on.open={on.open(value)}
        on.toggle={on.toggle(value)}
      />
    } else if @shown.is_empty() {
      <div class="empty">
        <p>{say(:none_match)}</p>
        <button on.click={@filter = Filter {}}>{say(:show_all)}</button>
      </div>
    } else if @tab == :ledger {
      // The table has its own order, and leaves rows that tie as they're given.
      <Ledger books={shelf.browse(books, @filter, :cheapest)} on.open={on.open(value)}/>
    } else {
      if @tab == :diagrams { <Legend/> }
      <ul class="cards">
        for book in @shown {
          <Card
            book={book}
            is_shortlisted={shortlist.has(book.stock)}
            on.open={on.open(book.stock)}
            on.toggle={on.toggle(book.stock)}
          >
            if @tab == :diagrams {
              <SheetPicture quote={book.quote}/>
            } else {
              <BookPicture book={book} thickest={@spine_scale}/>
            }
          </Card>
        }
      </ul>
    }
  </tabs.Panel>
}

view Unusable(books: [Book]) {
  left_out = Stock.all.filter(stock => not books.any(book => book.stock == stock))

  if books.is_empty() or left_out.is_empty() { return }

  <p class="unusable alert">
    {say(:unusable(locale.list(left_out.map(stock => Text(stock.title)))))}
  </p>
}
