// The books that pass the filters, in whichever view and order is chosen.
import widgets/tabs
import ../rules/catalog { Stock }
import ../rules/listing { Book, Filter, Order }
import ../rules/search { Omission }
import ./card_grid { CardGrid }
import ./comparison { Comparison }
import ./filters { NoMatch }
import ./ledger { Ledger }
import ./left_out { LeftOut, NoPaperLeft }
import ./toolbar { Tab, Toolbar }

pub view Results(
  books: [Book],
  left_out: [(Stock, Omission)],
  spine_scale: Int,
  shortlist: [Stock],
  edit filter: Filter,
  on.open: Stock,
  on.toggle: Stock,
) {
  var tab = Tab.books
  var order = Order.cheapest
  live shown = listing.browse(books, @filter, @order)
  live compared = listing.browse(books, Filter {}, @order).filter(book => shortlist.has(book.stock))

  <Toolbar
    panel="views"
    tab={edit @tab}
    order={edit @order}
    shown={@shown.size}
    compared={@compared.size}
  />
  <LeftOut papers={left_out}/>
  <tabs.Panel id="views" class="panel">
    if books.is_empty() {
      <NoPaperLeft papers={left_out}/>
    } else if @tab == :comparison {
      <Comparison
        books={@compared}
        spine_scale={spine_scale}
        on.open={on.open(value)}
        on.toggle={on.toggle(value)}
      />
    } else if @shown.is_empty() {
      <NoMatch filter={edit @filter}/>
    } else if @tab == :ledger {
      // The table has its own order, and leaves rows that tie as they're given.
      <Ledger books={listing.browse(books, @filter, :cheapest)} on.open={on.open(value)}/>
    } else {
      <CardGrid
        books={@shown}
        has_diagrams={@tab == :diagrams}
        spine_scale={spine_scale}
        shortlist={shortlist}
        on.open={on.open(value)}
        on.toggle={on.toggle(value)}
      />
    }
  </tabs.Panel>
}
