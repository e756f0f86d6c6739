// A paper catalog that shows each stock as the book that it would make.
import messages
import ./rules/job { Job }
import ./rules/shelf
import ./views/book_picture { BookPicture }
import ./views/card { Card }
import ./views/job_form { BookFields, WorkshopFields }
import ./views/words

table Say     | text: Literal? {
  title       | `Paper for a Small Book`
  tagline     | `Every paper, shown as the book it would make.`
  small_print | `The merchants, papers and prices are made up. Costs are in Chilean pesos with IVA, for the inside paper only, and spines are measured without a cover.`
}

Say is translated

var job = Job {}

live books = shelf.books_for(@job, Map())
live thickest = shelf.spine_scale(@books)

view Page() {
  <div class="desk">
    <header>
      <h1>{say(:title)}</h1>
      <p>{say(:tagline)}</p>
    </header>
    <aside>
      <BookFields job={edit @job}/>
      <WorkshopFields job={edit @job}/>
    </aside>
    <main>
      <h2>{words.job_summary(@job)}</h2>
      <ul class="cards">
        for book in shelf.browse(@books, shelf.Filter {}, :cheapest) {
          <Card book={book}><BookPicture book={book} thickest={@thickest}/></Card>
        }
      </ul>
      <small class="muted">{say(:small_print)}</small>
    </main>
  </div>
}
