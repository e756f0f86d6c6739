// A paper catalog that shows each stock as the book that it would make.
import icons { Icon }
import locale
import messages
import router
import site
import widgets/toasts
import ./entering
import ./rules/catalog { Stock }
import ./rules/link { write_plan }
import ./rules/listing { Filter }
import ./saving
import ./views/copy_button { CopyButton }
import ./views/corrections { Corrections }
import ./views/details { Details }
import ./views/filters { Filters }
import ./views/job_form { BookFields, WorkshopFields, drafts_of, labels_to_correct }
import ./views/results { Results }
import ./views/words

const config = site.Config { base: "./" }

table Say      | text: Literal? {
  title        | `Paper for a Small Book`
  tagline      | `Every paper, shown as the book it would make.`
  hint         | `Paper folds best along its grain, so here the grain always follows the spine. Open a paper to see its folds and sums.`
  copy_link    | `Copy link`
  damaged_link | `That link is damaged, so this isn't the book that it was made for.`
  more         | `Filters and workshop`
  small_print  | `The merchants, papers and prices are made up. Costs are in Chilean pesos with IVA, for the inside paper only, and spines are measured without a cover.`
}

Say is translated

var came_by_damaged_link = saving.is_link_damaged()
var plan = saving.load()
var drafts = drafts_of(@plan.job)
var filter = Filter {}
var opened: Stock? = none

live to_correct = labels_to_correct(@drafts)
live books = listing.books_for(@plan.job, @plan.folds, @plan.on_hand)
live left_out = listing.left_out(@plan.job)
live spine_scale = listing.spine_scale(@books)

task warn_of_damaged_link {
  if @came_by_damaged_link {
    toasts.show(say(:damaged_link), kind: :warning, duration: 0s)
  }
}

task save_plan {
  // Back and Forward can change the address without loading the page again.
  restart on @plan, router.url

  saving.save(@plan)
}

view Page() {
  <div class="desk">
    <header>
      <h1>{say(:title)}</h1>
      <p>{say(:tagline)}</p>
      <div class="row">
        <LanguageLink/>
        <CopyButton
          disabled={not @to_correct.is_empty()}
          label={say(:copy_link)}
          text={saving.link_to(@plan)}
        />
      </div>
    </header>
    <aside>
      <BookFields
        drafts={edit @drafts}
        job={edit @plan.job}
        on.entry={entering.follow(edit @plan, value)}
      />
      <FoldedOnPhones>
        <Filters filter={edit @filter} spine_scale={@spine_scale}/>
        <WorkshopFields
          drafts={edit @drafts}
          job={edit @plan.job}
          on.entry={entering.follow(edit @plan, value)}
        />
      </FoldedOnPhones>
    </aside>
    <main>
      <hgroup>
        <h2>{words.job_summary(@plan.job)}</h2>
        // The warning takes the hint's place, so that the cards don't jump as a number is typed.
        if @to_correct.is_empty() {
          <p>{say(:hint)}</p>
        } else {
          <Corrections labels={@to_correct}/>
        }
      </hgroup>
      <Results
        books={@books}
        left_out={@left_out}
        spine_scale={@spine_scale}
        filter={edit @filter}
        shortlist={@plan.shortlist}
        on.open={@opened = value}
        on.toggle={@plan.toggle_shortlisted(value)}
      />
      <small class="muted">{say(:small_print)}</small>
    </main>
    if @books.first_where(book => book.stock == @opened) is some(book) {
      <Details
        key={book.stock}
        book={book}
        spine_scale={@spine_scale}
        to_correct={@to_correct}
        has_choice={@plan.folds.has(book.stock)}
        on.choose={@plan.choose_fold(book.stock, value)}
        on.follow={@plan.follow_best_buy(book.stock)}
        on.entry={entering.follow(edit @plan, value)}
        on.close={@opened = none}
      />
    }
    <toasts.ToastList/>
  </div>
}

// Each language has its own document. A host of plain files finds it by name, and Stet's by `lang`.
view LanguageLink() {
  // If the page is already at that document's address, it stays open, and so would a refused entry.
  fn reset_drafts() { @drafts = drafts_of(@plan.job) }

  if locale.language() == "en" {
    <a
      lang="es"
      href="./index.es-CL.html?lang=es-CL&plan={write_plan(@plan)}"
      on.click={reset_drafts()}
    >
      "Español"
    </a>
  } else {
    <a lang="en" href="./index.html?lang=en&plan={write_plan(@plan)}" on.click={reset_drafts()}>
      "English"
    </a>
  }
}

// On a phone these controls would push the books off the screen, so they wait behind a button.
view FoldedOnPhones(children: view()) {
  var is_open = false

  <button class="unfold" aria-expanded={@is_open} on.click={@is_open = not @is_open}>
    <Icon name={icons.sliders_horizontal}/>{say(:more)}
  </button>
  <div class="foldable" class.open={@is_open}>children()</div>
}
