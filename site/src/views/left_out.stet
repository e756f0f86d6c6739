// What's said of the papers that can't make the book.
import locale
import messages
import ../rules/catalog { Stock }
import ../rules/search { Omission }

table Say                           | text: Literal? {
  unfit(papers: Text)               | `No fold of this page fits with the grain on {papers}.`
  too_thick_to_sew(papers: Text)    | `Too thick to sew: {papers}.`
  too_thick_to_staple(papers: Text) | `Too thick to staple: {papers}.`
  none_fit                          | `No paper can make this book with the grain along its spine. Try a smaller page, less trim or a larger press.`
  none_bind                         | `No paper can make this book with this binding. Try another binding.`
}

Say is translated

// If every paper is unfit, the press may be at fault and not their sheets, so none is named.
pub view LeftOut(papers: [(Stock, Omission)]) {
  if papers.count(((_, reason)) => reason == :unfit) == Stock.all.size { return }
  for omission in Omission.all {
    titles =
      papers.filter(((_, reason)) => reason == omission).map(((stock, _)) => Text(stock.title))
    if not titles.is_empty() {
      <p class="unusable alert">{say(explain(omission, locale.list(titles)))}</p>
    }
  }
}

fn explain(omission: Omission, papers: Text) -> Say {
  match omission {
    :unfit => :unfit(papers)
    :too_thick_to_sew => :too_thick_to_sew(papers)
    :too_thick_to_staple => :too_thick_to_staple(papers)
  }
}

pub view NoPaperLeft(papers: [(Stock, Omission)]) {
  are_all_unfit = papers.all(((_, reason)) => reason == :unfit)

  <div class="empty">
    <p>
      {say(if are_all_unfit { :none_fit } else { :none_bind })}
    </p>
  </div>
}
