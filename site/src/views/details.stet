// Everything about one paper, in a dialog that also prints as a sheet for the workshop.
import icons { Icon }
import messages
import widgets/dialog
import ../rules/measures
import ../rules/shelf { Book }
import ./book_picture { BookPicture }
import ./words
import ./workings { CutWorkings, PackWorkings, SectionWorkings, WasteWorkings }

table Say                        | text: Literal? {
  close                          | `Close`
  print                          | `Print`
  heft(microns: Int, grams: Int) | `{microns} µm a leaf · {grams, number} g a book`
}

Say is translated

pub view Details(book: Book, spine_scale: Int, on.close) {
  (stock, quote, paper) = (book.stock, book.quote, book.quote.paper)

  <dialog.Dialog class="details" aria-label={stock.title} on.close={on.close()}>
    <div class="heading">
      <div>
        <h2>{stock.title}</h2>
        <p class="muted">
          "{stock.merchant.title}, {stock.merchant.city} · {words.sheet_name(paper.sheet)}"
        </p>
      </div>
      <div class="row actions">
        <button on.click={Window.print()}><Icon name={icons.printer}/>{say(:print)}</button>
      </div>
      <button class="icon ghost close" autofocus aria-label={say(:close)} on.click={on.close()}>
        <Icon name={icons.x}/>
      </button>
    </div>
    <div class="sides shade-{paper.shade.name}">
      <div class="side">
        <figure>
          <BookPicture book={book} thickest={spine_scale}/>
          <figcaption>
            <strong>{words.job_summary(quote.job)}</strong>
            <span>{words.qualities(paper)}</span>
            <span>{say(:heft(paper.caliper, measures.book_grams(quote)))}</span>
          </figcaption>
        </figure>
        <SectionWorkings sections={quote.sections}/>
        <WasteWorkings quote={quote}/>
      </div>
      <div class="side">
        <CutWorkings quote={quote}/>
        <PackWorkings quote={quote}/>
      </div>
    </div>
  </dialog.Dialog>
}
