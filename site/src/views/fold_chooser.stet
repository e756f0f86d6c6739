// Every fold that was tried on a paper, with what it would cost or why it can't be used.
import messages
import ../rules/layout { Fold, Refusal }
import ../rules/quote { Quote }
import ../rules/search { BindingRefusal }
import ./words

table Say             | text: Literal? {
  folds               | `Folds tried`
  fold(pages: Int)    | `{pages}-page sections`
  pieces(pages: Int)  | `{pages}-page pieces`
  recommended         | `Best buy`
  follow              | `Follow the best buy`
  sheets(count: Int)  | `{count, plural, one {# sheet} other {# sheets}}`
  blanks(count: Int)  | `{count, plural, one {# blank page} other {# blank pages}}`
  too_large           | `Larger than this sheet`
  against_grain       | `Fits only against the grain`
  too_large_for_press | `Too large for your press`
  too_heavy           | `Too many folds for a paper this heavy`
  does_not_add_up     | `Doesn't add up to a section`
  too_thick_to_sew    | `Too thick to sew`
  too_thick_to_staple | `Too thick to staple`
}

Say is translated

// A paper can have a choice that isn't its current fold, since the job may rule that out.
pub view FoldChooser(current: Quote, has_choice: Bool, on.choose: Fold, on.follow) {
  recommended = search.recommend(current.job, current.paper)?.pieces.main
  is_nested = current.job.binding != :as_folded

  // This takes the focus when the button that clears the choice goes.
  <div class="chooser" tabindex="-1">
    <div class="folds" role="group" aria-label={say(:folds)}>
      for fold in Fold.all {
        outcome = search.try_fold(current.job, current.paper, fold)
        <button
          class="plain fold"
          data-pages={fold.pages}
          disabled={outcome is not :offered(_)}
          aria-pressed={fold == current.pieces.main}
          on.click={on.choose(fold)}
        >
          <strong>
            {say(if is_nested { :pieces(fold.pages) } else { :fold(fold.pages) })}
          </strong>
          match outcome {
            :offered(quote) => {
              <span class="price">{words.pesos(quote.cost())}</span>
              <small>
                "{say(:sheets(quote.sheets))}, "<br/>{say(:blanks(quote.pieces.blank_pages))}
              </small>
            }
            :refused(refusal) => <small>{say(explain(refusal))}</small>
            :unbindable(refusal) => <small>{say(explain_binding(refusal))}</small>
          }
          if recommended == fold { <span class="best">{say(:recommended)}</span> }
        </button>
      }
    </div>
    if has_choice {
      <button class="follow" on.click={on.follow()}>{say(:follow)}</button>
    }
  </div>
}

table explain(refusal: Refusal) -> Say {
  :too_large           => :too_large
  :against_grain       => :against_grain
  :too_large_for_press => :too_large_for_press
  :too_heavy           => :too_heavy
}

table explain_binding(refusal: BindingRefusal) -> Say {
  :does_not_add_up     => :does_not_add_up
  :too_thick_to_sew    => :too_thick_to_sew
  :too_thick_to_staple => :too_thick_to_staple
}
