// Names and figures that several views show, in the reader's language.
import locale
import messages
import ../rules/job { Job }
import ../rules/paper { Shade }
import ../rules/sections { Sections }

table Say | text: Literal? {
  white   | `White`
  natural | `Natural`
  ivory   | `Ivory`
  cream   | `Cream`
  gray    | `Gray`
  job(copies: Int, pages: Int, width: Int, height: Int) | `{copies, plural, one {# copy} other {# copies}} of {pages, plural, one {# page} other {# pages}}, {width} × {height} mm`
}

Say is translated

pub fn pesos(amount: Int) -> Text { locale.money(amount, "CLP") }

pub fn millimeters(tenths: Int) -> Text { "{locale.number(F64(tenths) / 10.0, decimals: 1)} mm" }

pub fn shade_name(shade: Shade) -> Text {
  match shade {
    :white => say(:white)
    :natural => say(:natural)
    :ivory => say(:ivory)
    :cream => say(:cream)
    :gray => say(:gray)
  }
}

pub fn job_summary(job: Job) -> Text { say(:job(job.copies, job.pages, job.width, job.height)) }

// A binder's shorthand, as in "5 × 16 + 4" for five sections of 16 pages and one of 4.
pub fn makeup(sections: Sections) -> Text {
  if sections.last == sections.main { return "{sections.count()} × {sections.main.pages}" }
  "{sections.main_count} × {sections.main.pages} + {sections.last.pages}"
}
