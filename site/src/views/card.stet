// One paper in the catalog, with whichever pictures are wanted above or below its figures.
import locale
import messages
import ../rules/listing { Book }
import ../rules/measures
import ./fold_mark { FoldMark }
import ./words

table Say                      | text: Literal? {
  sections                     | `Sections`
  blanks                       | `Blank pages`
  sheets                       | `Sheets`
  waste                        | `Waste`
  compare                      | `Compare`
  compare_paper(paper: Text)   | `Compare {paper}`
  packs(count: Int, size: Int) | `{count, plural, one {# pack} other {# packs}} of {size}`
}

Say is translated

pub view Card(
  book: Book,
  is_shortlisted: Bool,
  children: view(),
  below: view(),
  on.open,
  on.toggle,
) {
  (stock, quote, paper) = (book.stock, book.quote, book.quote.paper)

  <li class="paper-card" data-stock={stock.name}>
    children()
    <FoldMark book={book}/>
    <div class="caption">
      <header>
        <h3><button class="plain opener" on.click={on.open()}>{stock.title}</button></h3>
        <small class="muted">{stock.merchant.title}</small>
      </header>
      <div class="about">
        <p class="qualities muted">{words.qualities(paper)}</p>
        if words.on_hand(paper) is some(sheets) { <p class="on-hand">{sheets}</p> }
      </div>
      <div class="figures">
        <dl>
          <div><dt>{say(:sections)}</dt><dd>{words.makeup(quote.sections())}</dd></div>
          <div><dt>{say(:blanks)}</dt><dd>{quote.pieces.blank_pages}</dd></div>
          <div><dt>{say(:sheets)}</dt><dd>{locale.number(quote.sheets)}</dd></div>
          <div><dt>{say(:waste)}</dt><dd>"{measures.waste(quote)}%"</dd></div>
        </dl>
        if words.nested_from(quote) is some(pieces) { <p class="nested muted">{pieces}</p> }
      </div>
      <footer>
        <p>
          <strong class="cost">{words.pesos(quote.cost())}</strong>
          <small class="packs muted">{say(:packs(quote.packs, paper.pack_size))}</small>
        </p>
        <label>
          <input
            type="checkbox"
            aria-label={say(:compare_paper(stock.title))}
            checked={is_shortlisted}
            on.change={on.toggle()}
          />
          {say(:compare)}
        </label>
      </footer>
    </div>
    below()
  </li>
}
