// A book without this mark is taken for its paper's best buy, so it goes wherever a book is priced.
import messages
import ../rules/listing { Book }

table Say   | text: Literal? {
  your_fold | `Your fold`
}

Say is translated

pub view FoldMark(book: Book) {
  if book.differs_from_best_buy { <span class="chosen">{say(:your_fold)}</span> }
}
