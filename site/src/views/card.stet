// One paper in the catalog, under whichever picture of it is wanted.
import locale
import messages
import ../rules/measures
import ../rules/shelf { Book }
import ./words

table Say                      | text: Literal? {
  qualities(shade: Text, grams: Int, opacity: Int) | `{shade} · {grams} g/m² · {opacity}% opaque`
  sections                     | `Sections`
  blanks                       | `Blank pages`
  sheets                       | `Sheets`
  waste                        | `Waste`
  packs(count: Int, size: Int) | `{count, plural, one {# pack} other {# packs}} of {size}`
}

Say is translated

pub view Card(book: Book, children: view()) {
  (stock, quote, paper) = (book.stock, book.quote, book.quote.paper)

  <li class="paper-card" data-stock={stock.name}>
    children()
    <div class="caption">
      <header>
        <h3>{stock.title}</h3>
        <small class="muted">{stock.merchant.title}</small>
      </header>
      <p class="qualities muted">
        {say(:qualities(words.shade_name(paper.shade), paper.grams, paper.opacity))}
      </p>
      <dl>
        <div><dt>{say(:sections)}</dt><dd>{words.makeup(quote.sections)}</dd></div>
        <div><dt>{say(:blanks)}</dt><dd>{quote.sections.blank_pages}</dd></div>
        <div><dt>{say(:sheets)}</dt><dd>{locale.number(quote.sheets)}</dd></div>
        <div><dt>{say(:waste)}</dt><dd>"{measures.waste(quote)}%"</dd></div>
      </dl>
      <footer>
        <p>
          <strong class="cost">{words.pesos(quote.cost())}</strong>
          <small class="packs muted">{say(:packs(quote.packs, paper.pack_size))}</small>
        </p>
      </footer>
    </div>
  </li>
}
