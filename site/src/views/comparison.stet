// The shortlisted papers side by side. The filters don't apply here.
import messages
import ../rules/catalog { Stock }
import ../rules/listing { Book }
import ./book_picture { BookPicture }
import ./card { Card }
import ./diagram { Legend, SheetPicture }
import ./words
import ./workings { PageMap }

table Say              | text: Literal? {
  nothing              | `Tick “Compare” on a few papers, and their books and cutting diagrams will stand side by side here.`
  cheapest             | `The cheapest of these`
  dearer(amount: Text) | `{amount} more`
}

Say is translated

pub view Comparison(books: [Book], spine_scale: Int, on.open: Stock, on.toggle: Stock) {
  if books.map(book => book.quote.cost()).min() is some(lowest) {
    <Legend/>
    <ul class="lineup" tabindex="-1">
      for book in books {
        extra = book.quote.cost() - lowest
        <Card
          book={book}
          is_shortlisted={true}
          on.open={on.open(book.stock)}
          on.toggle={on.toggle(book.stock)}
        >
          <p class="verdict" class.cheapest={extra == 0}>
            if extra == 0 { {say(:cheapest)} } else { {say(:dearer(words.pesos(extra)))} }
          </p>
          view below() {
            <BookPicture book={book} thickest={spine_scale}/>
            <SheetPicture quote={book.quote}/>
            <div class="pages"><PageMap quote={book.quote}/></div>
          }
        </Card>
      }
    </ul>
  } else {
    <div class="empty"><p>{say(:nothing)}</p></div>
  }
}
