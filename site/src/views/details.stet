// Everything about one paper, in a dialog that also prints as a sheet for the workshop.
import editing { Draft }
import icons { Icon }
import messages
import widgets/dialog
import ../entering { Entry }
import ../rules/layout { Fold }
import ../rules/listing { Book }
import ../rules/measures
import ./book_picture { BookPicture }
import ./copy_button { CopyButton }
import ./corrections { Corrections }
import ./fold_chooser { FoldChooser }
import ./fold_mark { FoldMark }
import ./number_field { NumberField, label_to_correct }
import ./piece_pages { PiecePages }
import ./words
import ./workings { CutWorkings, PackWorkings, SectionWorkings, WasteWorkings }

table Say                        | text: Literal? {
  close                          | `Close`
  print                          | `Print`
  copy_order                     | `Copy the order`
  nothing_to_buy                 | `There's nothing to buy.`
  packs(count: Int, size: Int)   | `{count, plural, one {# pack} other {# packs}} of {size} sheets`
  run(job: Text)                 | `For {job}`
  heft(microns: Int, grams: Int) | `{microns} µm a leaf · {grams, number} g a book`
}

Say is translated

pub view Details(
  book: Book,
  spine_scale: Int,
  to_correct: [Text],
  has_choice: Bool,
  on.choose: Fold,
  on.follow,
  on.entry: Entry,
  on.close,
) {
  // A refused entry is only here, so it goes when the paper is closed.
  var draft = Draft.of(Int(book.quote.paper.on_hand))

  (stock, quote, paper) = (book.stock, book.quote, book.quote.paper)
  wrong_entries = to_correct + label_to_correct(:on_hand(stock), @draft)
  is_outdated = not wrong_entries.is_empty()

  <dialog.Dialog class="details" aria-label={stock.title} on.close={on.close()}>
    <div class="heading">
      <div>
        <h2>{stock.title}</h2>
        <p class="muted">
          "{stock.merchant.title}, {stock.merchant.city} · "
          <span>{words.sheet_name(paper.sheet)}</span>
        </p>
      </div>
      <div class="on-hand-field">
        <NumberField field={:on_hand(stock)} draft={edit @draft} on.entry={on.entry(value)}/>
      </div>
      <div class="actions">
        <div class="row">
          <button disabled={is_outdated} on.click={Window.print()}>
            <Icon name={icons.printer}/>{say(:print)}
          </button>
          <CopyButton
            class="primary"
            disabled={is_outdated or quote.has_nothing_to_buy()}
            label={say(:copy_order)}
            text={order_text(book)}
          />
        </div>
        if quote.has_nothing_to_buy() { <small class="muted">{say(:nothing_to_buy)}</small> }
      </div>
      <button class="icon ghost close" autofocus aria-label={say(:close)} on.click={on.close()}>
        <Icon name={icons.x}/>
      </button>
    </div>
    if is_outdated { <Corrections class="alert" labels={wrong_entries}/> }
    <FoldChooser
      current={quote}
      has_choice={has_choice}
      on.choose={on.choose(value)}
      on.follow={on.follow()}
    />
    <div class="sides shade-{paper.shade.name}">
      <div class="side">
        <figure>
          <BookPicture book={book} thickest={spine_scale}/>
          <FoldMark book={book}/>
          <figcaption>
            <strong>{words.job_summary(quote.job)}</strong>
            <span>{words.qualities(paper)}</span>
            <span>{say(:heft(paper.caliper, measures.book_grams(quote)))}</span>
          </figcaption>
        </figure>
        <SectionWorkings quote={quote}/>
        <WasteWorkings quote={quote}/>
      </div>
      <div class="side">
        <CutWorkings quote={quote}/>
        <PackWorkings quote={quote}/>
      </div>
    </div>
    if quote.job.binding != :as_folded { <PiecePages quote={quote}/> }
  </dialog.Dialog>
}

fn order_text(book: Book) -> Text {
  (stock, quote, paper) = (book.stock, book.quote, book.quote.paper)
  [
    "{stock.merchant.title}, {stock.merchant.city}",
    "{stock.title}, {paper.grams} g/m², {words.sheet_name(paper.sheet)}",
    "{say(:packs(quote.packs, paper.pack_size))}: {words.pesos(quote.cost())}",
    say(:run(words.job_summary(quote.job))),
  ].join("\n")
}
