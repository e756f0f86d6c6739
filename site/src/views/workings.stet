// A quote step by step, from the book's pages to the packs, so that it can be checked by hand.
import messages
import ../rules/measures
import ../rules/paper { Paper }
import ../rules/quote { Cut, Quote }
import ./diagram { Diagram, Legend }
import ./words

table Say                                    | text: Literal? {
  sections                                   | `The sections`
  blanks(sections: Int, pages: Int, blanks: Int) | `{sections, plural, one {# section holds} other {# sections hold}} {pages} pages, {blanks, plural, =0 {with none left blank} other {with # left blank at the end}}.`
  binding(binding: Text)                     | `Binding: {binding}.`
  makeup(sections: Text)                     | `Sections: {sections}.`
  creep(length: Text)                        | `Creep: {length}. The middle pages come out that much narrower.`
  cutting                                    | `The cutting`
  printed(printed: Int, copies: Int, spoiled: Int) | `Print {printed, number} of each section: {copies, number} for the run and {spoiled, number} for spoilage.`
  printed_pieces(printed: Int, copies: Int, spoiled: Int) | `Print {printed, number} of each piece: {copies, number} for the run and {spoiled, number} for spoilage.`
  page_trim(length: Int)                     | `Page trim: {length} mm at the head, foot and fore edge.`
  sheet_trim(length: Int)                    | `Sheet trim: {length} mm on all four sides.`
  press(press: Text)                         | `Press: {press}.`
  slit                                       | `The folds stay closed, and must be slit by hand.`
  piece(pages: Int, width: Int, height: Int) | `{pages} pages, on a piece of {width} × {height} mm`
  cut(per_book: Int, printed: Int, pieces: Int, per_sheet: Int, sheets: Int) | `{per_book} × {printed, number} = {pieces, plural, one {# piece} other {# pieces}}. At {per_sheet} to a sheet, that is {sheets, plural, one {# sheet} other {# sheets}}.`
  waste(percent: Int)                        | `The waste: {percent}%`
  in_books(percent: Int)                     | `{percent}% in books`
  spoiled(percent: Int)                      | `{percent}% spoilage`
  offcuts(percent: Int)                      | `{percent}% trim and offcuts`
  packs                                      | `The packs`
  buying(sheets: Int, packs: Int, size: Int, price: Text, spare: Int) | `For {sheets, plural, one {# sheet} other {# sheets}}, buy {packs, plural, one {# pack} other {# packs}} of {size} at {price}. That leaves {spare, plural, =0 {no sheet} one {# sheet} other {# sheets}} over.`
  topping_up(sheets: Int, on_hand: Int, packs: Int, size: Int, price: Text, spare: Int) | `For {sheets, plural, one {# sheet} other {# sheets}}, with {on_hand, number} on hand, buy {packs, plural, one {# pack} other {# packs}} of {size} at {price}. That leaves {spare, plural, =0 {no sheet} one {# sheet} other {# sheets}} over.`
  covered(sheets: Int, on_hand: Int, spare: Int) | `For {sheets, plural, one {# sheet} other {# sheets}}, with {on_hand, number} on hand, there's nothing to buy. That leaves {spare, plural, =0 {no sheet} one {# sheet} other {# sheets}} over.`
  stretch_on_hand(copies: Int)               | `With these folds, the sheets would cover {copies, number} copies.`
  stretch(copies: Int)                       | `With these folds, the same packs would cover {copies, number} copies.`
  per_copy(price: Text)                      | `{price} a copy`
}

Say is translated

// Above this, the packs are too many to draw one by one.
const most_packs_drawn = 60

pub view SectionWorkings(quote: Quote) {
  (sections, pieces) = (quote.sections(), quote.pieces)

  <section>
    <h3 class="eyebrow">{say(:sections)}</h3>
    <p>{say(:blanks(sections.size, 2 * pieces.leaves(), pieces.blank_pages))}</p>
    <PageMap quote={quote}/>
    if quote.job.binding != :as_folded { <BindingWorkings quote={quote}/> }
  </section>
}

view BindingWorkings(quote: Quote) {
  sections = words.makeup(quote.sections())
  makeup = if words.nested_from(quote) is some(pieces) { "{sections}, {pieces}" } else { sections }

  <ul class="binding">
    <li>{say(:binding(words.binding_name(quote.job.binding)))}</li>
    <li>{say(:makeup(makeup))}</li>
    <li>{say(:creep(words.millimeters(measures.creep(quote))))}</li>
  </ul>
}

// Every page of the book, in its section.
pub view PageMap(quote: Quote) {
  sections = quote.sections()

  <div class="page-map" aria-hidden="true">
    for position, size in sections key position {
      <div class="gathering">
        for leaf in 0..size / 2 {
          front = position * sections[0] + 2 * leaf + 1
          <span class="leaf">
            for page in [front, front + 1] { <i class.blank={page > quote.job.pages}></i> }
          </span>
        }
      </div>
    }
  </div>
}

pub view CutWorkings(quote: Quote) {
  (printed, copies) = (quote.job.copies_to_print(), quote.job.copies)

  <section>
    <h3 class="eyebrow">{say(:cutting)}</h3>
    if quote.job.binding == :as_folded {
      <p>{say(:printed(printed, copies, printed - copies))}</p>
    } else {
      <p>{say(:printed_pieces(printed, copies, printed - copies))}</p>
    }
    <Setup quote={quote}/>
    <div class="cuts">
      for cut in quote.cuts() key cut.layout.fold { <CutFigure cut={cut}/> }
    </div>
    <Legend/>
  </section>
}

// What the workshop needs in order to set the pages on a piece.
view Setup(quote: Quote) {
  <ul class="setup">
    <li>{say(:page_trim(quote.job.trim))}</li>
    <li>{say(:sheet_trim(quote.job.sheet_margin))}</li>
    <li>{say(:press(words.press_name(quote.job.press)))}</li>
  </ul>
  if quote.has_closed_folds() { <p class="alert warning">{say(:slit)}</p> }
}

view CutFigure(cut: Cut) {
  Cut { layout, per_book, pieces, sheets } = cut
  (printed, per_sheet) = (layout.job.copies_to_print(), layout.pieces_per_sheet())

  <figure>
    <div class="cloth"><Diagram layout={layout}/></div>
    <figcaption>
      <strong>{say(:piece(layout.fold.pages, layout.piece.width, layout.piece.height))}</strong>
      <p>{say(:cut(per_book, printed, pieces, per_sheet, sheets))}</p>
    </figcaption>
  </figure>
}

pub view WasteWorkings(quote: Quote) {
  usage = measures.usage(quote)

  <section>
    <h3 class="eyebrow">{say(:waste(measures.waste(quote)))}</h3>
    <div class="usage">
      <i class="in-books" style.width="{usage.books}%"></i>
      <i class="spoiled" style.width="{usage.spoilage}%"></i>
      <i class="offcuts" style.width="{usage.offcuts}%"></i>
    </div>
    <ul class="shares">
      <li><i class="in-books"></i>{say(:in_books(usage.books))}</li>
      <li><i class="spoiled"></i>{say(:spoiled(usage.spoilage))}</li>
      <li><i class="offcuts"></i>{say(:offcuts(usage.offcuts))}</li>
    </ul>
  </section>
}

pub view PackWorkings(quote: Quote) {
  (size, from_packs) = (quote.paper.pack_size, quote.sheets - quote.paper.on_hand)
  most_copies = measures.most_copies(quote)

  <section>
    <h3 class="eyebrow">{say(:packs)}</h3>
    <p>{say(purchase(quote))}</p>
    if 0 < quote.packs <= most_packs_drawn {
      <div class="pack-row">
        for pack in 0..quote.packs {
          <div class="pack">
            <i style.width="{100 * min(size, from_packs - pack * size) / size}%"></i>
          </div>
        }
      </div>
    }
    if most_copies > quote.job.copies {
      <p>
        {say(
          if quote.has_nothing_to_buy() {
            :stretch_on_hand(most_copies)
          } else {
            :stretch(most_copies)
          }
        )}
      </p>
    }
    <div class="total">
      <strong>{words.pesos(quote.cost())}</strong>
      <span class="muted">{say(:per_copy(words.pesos(measures.cost_per_copy(quote))))}</span>
    </div>
  </section>
}

fn purchase(quote: Quote) -> Say {
  (sheets, packs, spare) = (quote.sheets, quote.packs, quote.spare_sheets())
  Paper { on_hand, pack_size, pack_price, .. } = quote.paper
  price = words.pesos(pack_price)
  if quote.has_nothing_to_buy() { return :covered(sheets, on_hand, spare) }
  if on_hand > 0 {
    return :topping_up(sheets, on_hand, packs, pack_size, price, spare)
  }

  :buying(sheets, packs, pack_size, price, spare)
}
