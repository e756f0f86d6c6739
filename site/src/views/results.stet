// The books that pass the filters, and a word about the papers that aren't among them.
import locale
import messages
import widgets/tabs
import ../rules/catalog { Stock }
import ../rules/shelf { Book, Filter, Order }
import ./book_picture { BookPicture }
import ./card { Card }
import ./diagram { Legend, SheetPicture }
import ./filters { OrderSelect }
import ./ledger { Ledger }

table Say                       | text: Literal? {
  views                         | `Views`
  books                         | `Books`
  diagrams                      | `Cutting`
  ledger                        | `Table`
  count(shown: Int, total: Int) | `{shown} of {total} papers`
  none_fit                      | `No paper can make this book with the grain along its spine. Try a smaller page, less trim or a larger press.`
  none_match                    | `No paper passes all of your filters.`
  show_all                      | `Show every paper`
  unusable(papers: Text)        | `No fold of this page fits with the grain on {papers}.`
}

Say is translated

table Tab  | label: Say {
  books    | :books
  diagrams | :diagrams
  ledger   | :ledger
}

pub view Results(books: [Book], edit filter: Filter, on.open: Stock) {
  var tab = Tab.books
  var order = Order.cheapest
  live shown = shelf.browse(books, @filter, @order)
  live spine_scale = shelf.spine_scale(books)

  <div class="toolbar">
    <tabs.Tabs
      id="views"
      aria-label={say(:views)}
      items={Tab.all}
      selected={@tab}
      on.select={@tab = value}
    >
      view label(item) { {say(item.label)} }
    </tabs.Tabs>
    <p class="count muted" role="status">{say(:count(@shown.size, Stock.all.size))}</p>
    if @tab is :books | :diagrams { <OrderSelect order={edit @order}/> }
  </div>
  <tabs.Panel id="views" class="panel">
    if books.is_empty() {
      <div class="empty"><p>{say(:none_fit)}</p></div>
    } else if @shown.is_empty() {
      <div class="empty">
        <p>{say(:none_match)}</p>
        <button on.click={@filter = Filter {}}>{say(:show_all)}</button>
      </div>
    } else if @tab == :ledger {
      <Ledger books={@shown} on.open={on.open(value)}/>
    } else {
      if @tab == :diagrams { <Legend/> }
      <ul class="cards">
        for book in @shown {
          <Card book={book} on.open={on.open(book.stock)}>
            if @tab == :diagrams {
              <SheetPicture quote={book.quote}/>
            } else {
              <BookPicture book={book} thickest={@spine_scale}/>
            }
          </Card>
        }
      </ul>
    }
  </tabs.Panel>
  <Unusable books={books}/>
}

view Unusable(books: [Book]) {
  left_out = Stock.all.filter(stock => not books.any(book => book.stock == stock))

  if books.is_empty() or left_out.is_empty() { return }

  <p class="unusable alert">
    {say(:unusable(locale.list(left_out.map(stock => Text(stock.title)))))}
  </p>
}
