// A paper catalog that shows each stock as the book that it would make.
import messages
import ./rules/job { Job }
import ./rules/shelf { Filter }
import ./views/filters { Filters }
import ./views/job_form { BookFields, WorkshopFields }
import ./views/results { Results }
import ./views/words

table Say     | text: Literal? {
  title       | `Paper for a Small Book`
  tagline     | `Every paper, shown as the book it would make.`
  small_print | `The merchants, papers and prices are made up. Costs are in Chilean pesos with IVA, for the inside paper only, and spines are measured without a cover.`
}

Say is translated

var job = Job {}
var filter = Filter {}

live books = shelf.books_for(@job, Map())

view Page() {
  <div class="desk">
    <header>
      <h1>{say(:title)}</h1>
      <p>{say(:tagline)}</p>
    </header>
    <aside>
      <BookFields job={edit @job}/>
      <Filters filter={edit @filter} spine_scale={shelf.spine_scale(@books)}/>
      <WorkshopFields job={edit @job}/>
    </aside>
    <main>
      <h2>{words.job_summary(@job)}</h2>
      <Results books={@books} filter={edit @filter}/>
      <small class="muted">{say(:small_print)}</small>
    </main>
  </div>
}
