// The pages on each piece of a sewn or stapled book, for whoever imposes and nests them.
import messages
import ../rules/nesting { Nested, nest }
import ../rules/quote { Quote }

table Say                         | text: Literal? {
  title                           | `The pages on each piece`
  order                           | `From the outside in. Blank pages are numbered too.`
  section(number: Int)            | `Section {number}`
  pair(before: Text, after: Text) | `{before} with {after}`
}

Say is translated

pub view PiecePages(quote: Quote) {
  <section class="piece-pages">
    <h3 class="eyebrow">{say(:title)}</h3>
    <p>{say(:order)}</p>
    for position, section in nest(quote) key position {
      <div class="bound-section">
        <h4>{say(:section(position + 1))}</h4>
        <ol>
          for depth, piece in section key depth { <li>{describe(piece)}</li> }
        </ol>
      </div>
    }
  </section>
}

// The halves of the innermost piece meet, and so read as one range.
fn describe(piece: Nested) -> Text {
  Nested { before, after, .. } = piece
  if before.last + 1 == after.first { return "{before.first}–{after.last}" }
  say(:pair("{before.first}–{before.last}", "{after.first}–{after.last}"))
}
