// Names and figures that several views show, in the reader's language.
import locale
import messages
import ../rules/binding { Binding }
import ../rules/job { Job, Press }
import ../rules/paper { Paper, Shade, Sheet }
import ../rules/quote { Quote }

table Say                 | text: Literal? {
  white                   | `White`
  natural                 | `Natural`
  ivory                   | `Ivory`
  cream                   | `Cream`
  gray                    | `Gray`
  full_sheet              | `Large offset`
  half_sheet              | `Small offset`
  digital                 | `Digital`
  risograph               | `Risograph`
  as_folded               | `As folded`
  sewn(pages: Int)        | `Sewn in {pages}s`
  stapled                 | `Stapled`
  nested(pieces: Text)    | `nested from {pieces}`
  on_hand(sheets: Int)    | `{sheets, number} on hand`
  long_grain(size: Text)  | `{size} cm, long grain`
  short_grain(size: Text) | `{size} cm, short grain`
  qualities(shade: Text, grams: Int, opacity: Int) | `{shade} · {grams} g/m² · {opacity}% opaque`
  job(copies: Int, pages: Int, width: Int, height: Int) | `{copies, plural, one {# copy} other {# copies}} of {pages, plural, one {# page} other {# pages}}, {width} × {height} mm`
}

Say is translated

pub fn pesos(amount: Int) -> Text { locale.money(amount, "CLP") }

pub fn millimeters(tenths: Int) -> Text { "{locale.number(F64(tenths) / 10.0, decimals: 1)} mm" }

pub fn shade_name(shade: Shade) -> Text {
  match shade {
    :white => say(:white)
    :natural => say(:natural)
    :ivory => say(:ivory)
    :cream => say(:cream)
    :gray => say(:gray)
  }
}

pub fn qualities(paper: Paper) -> Text {
  say(:qualities(shade_name(paper.shade), paper.grams, paper.opacity))
}

pub fn on_hand(paper: Paper) -> Text? {
  if paper.on_hand == 0 { none } else { say(:on_hand(paper.on_hand)) }
}

// Merchants give a sheet's size in centimeters, with the short side first.
pub fn sheet_name(sheet: Sheet) -> Text {
  size = [sheet.height, sheet.width].map(side => locale.number(F64(side) / 10.0)).join(" × ")
  say(if sheet.grain == :horizontal { :long_grain(size) } else { :short_grain(size) })
}

pub fn press_name(press: Press) -> Text {
  kind = match press {
    :full_sheet => say(:full_sheet)
    :half_sheet => say(:half_sheet)
    :digital => say(:digital)
    :risograph => say(:risograph)
  }

  "{kind}, {press.short_side} × {press.long_side} mm"
}

pub fn binding_name(binding: Binding) -> Text {
  if binding.sewn_in is some(pages) { return say(:sewn(pages)) }
  say(if binding == :stapled { :stapled } else { :as_folded })
}

pub fn job_summary(job: Job) -> Text { say(:job(job.copies, job.pages, job.width, job.height)) }

// A binder's shorthand, as in "5 × 16 + 4" for five sections or pieces of 16 pages and one of 4.
pub fn makeup(sizes: [Int]) -> Text {
  require sizes.size > 0

  (main, last) = (sizes[0], sizes[sizes.size - 1])
  if last == main { "{sizes.size} × {main}" } else { "{sizes.size - 1} × {main} + {last}" }
}

// This is none if each piece is a section by itself.
pub fn nested_from(quote: Quote) -> Text? {
  pieces = quote.pieces.sizes()
  if pieces == quote.sections() { none } else { say(:nested(makeup(pieces))) }
}
