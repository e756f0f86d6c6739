// The finished book: lying open, and closed and seen from its foot.
import messages
import ../rules/listing { Book }
import ../rules/measures
import ../rules/quote { Quote }
import ./words

table Say                | text: Literal? {
  open_book(paper: Text) | `The book on {paper}, lying open`
  spine                  | `spine`
}

Say is translated

// Spines are drawn to one scale, in which `thickest` tenths of a millimeter fill the space.
pub view BookPicture(book: Book, thickest: Int) {
  (job, paper) = (book.quote.job, book.quote.paper)

  <div class="picture cloth shade-{paper.shade.name} cover-{book.stock.merchant.name}">
    <div class="stand">
      <div
        class="open-book"
        role="img"
        aria-label={say(:open_book(book.stock.title))}
        style.--page-width={job.width}
        style.--page-height={job.height}
        style.--show-through={100 - paper.opacity}
      >
        <div class="page verso"></div>
        <div class="page recto"></div>
      </div>
    </div>
    <div class="closed-book">
      <p>
        <strong class="spine">{words.millimeters(measures.spine(book.quote))}</strong>{say(:spine)}
      </p>
      <FootEdge quote={book.quote} thickest={thickest}/>
    </div>
  </div>
}

// Each section is a band whose thickness follows its pages, with its fold toward the spine.
view FootEdge(quote: Quote, thickest: Int) {
  <div class="foot-edge" style.height="{100 * measures.spine(quote) / thickest}%">
    for position, pages in quote.sections() key position {
      <div class="folded" style.flex-grow={pages}></div>
    }
  </div>
}
