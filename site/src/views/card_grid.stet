// A card for each book, with the finished book or with its cutting diagrams.
import ../rules/catalog { Stock }
import ../rules/listing { Book }
import ./book_picture { BookPicture }
import ./card { Card }
import ./diagram { Legend, SheetPicture }

pub view CardGrid(
  books: [Book],
  has_diagrams: Bool,
  spine_scale: Int,
  shortlist: [Stock],
  on.open: Stock,
  on.toggle: Stock,
) {
  if has_diagrams { <Legend/> }
  <ul class="cards">
    for book in books {
      <Card
        book={book}
        is_shortlisted={shortlist.has(book.stock)}
        on.open={on.open(book.stock)}
        on.toggle={on.toggle(book.stock)}
      >
        if has_diagrams {
          <SheetPicture quote={book.quote}/>
        } else {
          <BookPicture book={book} thickest={spine_scale}/>
        }
      </Card>
    }
  </ul>
}
