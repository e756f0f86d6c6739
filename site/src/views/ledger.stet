// The papers' figures in one table, which sorts by any column.
import fields
import locale
import messages
import extra/data_table { column }
import ../rules/catalog { Stock }
import ../rules/listing { Book }
import ../rules/measures
import ./fold_mark { FoldMark }
import ./words

table Say  | text: Literal? {
  papers   | `Papers`
  paper    | `Paper`
  opacity  | `Opacity`
  spine    | `Spine`
  sections | `Sections`
  blanks   | `Blank pages`
  sheets   | `Sheets`
  waste    | `Waste`
  packs    | `Packs`
  cost     | `Cost`
}

Say is translated

data Row {
  stock: Stock,
  title: Text,
  opacity: Int,
  spine: Int,
  sections: Int,
  blanks: Int,
  sheets: Int,
  waste: Int,
  packs: Int,
  cost: Int,
}

Row is fields.Fields

fn row_for(book: Book) -> Row {
  quote = book.quote
  Row {
    stock: book.stock,
    title: book.stock.title,
    opacity: quote.paper.opacity,
    spine: measures.spine(quote),
    sections: quote.sections().size,
    blanks: quote.pieces.blank_pages,
    sheets: quote.sheets,
    waste: measures.waste(quote),
    packs: quote.packs,
    cost: quote.cost(),
  }
}

pub view Ledger(books: [Book], on.open: Stock) {
  live columns = [
    column("title", say(:paper)),
    column("opacity", say(:opacity)),
    column("spine", say(:spine)),
    column("sections", say(:sections)),
    column("blanks", say(:blanks)),
    column("sheets", say(:sheets)),
    column("waste", say(:waste)),
    column("packs", say(:packs)),
    column("cost", say(:cost)),
  ]
  live table =
    data_table.table(books.map(row_for), row => row.stock.name, @columns, default_sort: "cost")

  <data_table.Table table={@table} label={say(:papers)} class="ledger">
    view cell(row, field) {
      match field {
        "title" => {
          <span class="swatch shade-{row.stock.paper.shade.name}"></span>
          " "
          <button class="link" on.click={on.open(row.stock)}>{row.title}</button>
          if books.first_where(book => book.stock == row.stock) is some(book) {
            <FoldMark book={book}/>
            if words.on_hand(book.quote.paper) is some(sheets) {
              <small class="on-hand muted">{sheets}</small>
            }
          }
        }
        "opacity" => "{row.opacity}%"
        "spine" => "{words.millimeters(row.spine)}"
        "sheets" => "{locale.number(row.sheets)}"
        "waste" => "{row.waste}%"
        "cost" => <strong>{words.pesos(row.cost)}</strong>
        else => "{@table.cell_text(row, field)}"
      }
    }
  </data_table.Table>
  if @table.page_count > 1 { <data_table.Footer table={@table}/> }
}
