// A warning for wherever the last good job's figures could be taken for those of the job in the
// fields.
import locale
import messages

table Say                | text: Literal? {
  correct(entries: Text) | `Correct {entries}.`
  outdated               | `These figures aren't for what you typed, so don't order or cut by them.`
}

Say is translated

pub view Corrections(labels: [Text], ...p) {
  <p class="corrections danger" ...>
    <span><strong>{say(:correct(locale.list(labels)))}</strong>" {say(:outdated)}"</span>
  </p>
}
