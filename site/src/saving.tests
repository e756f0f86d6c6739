import test_tabs { BrowserTab, css, open_tab }
import ./helpers { Link, choose_fold, open_copied_link, open_link, other_browser }

with test_tabs

const partners_link = Link { pages: 64, press: "digital", sections: "equal" }

test "a copied link gives the other partner the same book, folds and shortlist" {
  tab = open_tab("/")
  tab.type("Copies", "150")
  tab.click("Compare Ascensor")
  choose_fold(tab, "Ascensor", 16)

  partner = open_copied_link(tab, other_browser)
  expect (tab.copied() else "").starts_with("http")
  expect partner.value("Copies") == "150"
  partner.click("Compare (1)")
  expect partner.texts(css("dd")) == ["5 × 16 + 4", "2", "844", "76%"]
}

test "two tabs keep their own runs, and a new visit starts from the latest" {
  (first, second) = (open_tab("/"), open_tab("/"))
  first.type("Pages", "48")
  second.type("Pages", "120")
  expect open_tab("/").value("Pages") == "120"
  first.reload()
  second.reload()
  expect (first.value("Pages"), second.value("Pages")) == ("48", "120")
}

test "a reload keeps the plan even when the storage is full" {
  tab = open_tab("/")
  tab.set_storage_full(true)
  tab.type("Pages", "48")
  tab.reload()
  expect tab.value("Pages") == "48"
}

test "a damaged link is reported, and a sound one isn't" {
  warning = "That link is damaged, so this isn't the book that it was made for."
  expect open_tab("/?plan=135.205.9999").is_visible(warning)
  expect not open_link(partners_link).is_visible(warning)
}

test "looking at a partner's link doesn't replace the plan that the browser keeps" {
  own = open_tab("/")
  own.type("Pages", "48")
  own.click("Compare Pluma")
  own.close()
  open_link(partners_link).close()

  next_day = open_tab("/")
  expect next_day.value("Pages") == "48" and next_day.is_checked("Compare Pluma")
}

type Change = pages | shortlist | fold
type Look = sound_link | damaged_link | reload | browse | other_language

fn make_change(tab: BrowserTab, change: Change) {
  match change {
    :pages => tab.type("Pages", "8")
    :shortlist => tab.click("Compare Pluma")
    :fold => {
      tab.click("Pluma")
      tab.click(css("[data-pages='8']"))
    }
  }
}

fn take_look(tab: BrowserTab, look: Look) {
  match look {
    :sound_link => tab.visit(partners_link.address())
    :damaged_link => tab.visit("/?plan=135.205.64")
    :reload => tab.reload()
    :browse => for control in ["Gray", "Table", "Roneo", "Close"] { tab.click(control) }
    :other_language => tab.click("Español")
  }
}

test "a new visit has the plan that was changed last, whatever has been looked at since" {
  set_time_limit(120s)
  (older, working) = (open_tab("/"), open_link(Link { copies: 50 }))
  unchanged = working.address()
  make_change(working, each(Change.all))
  changed = working.address()
  expect changed != unchanged
  working.close()

  for look in Look.all {
    take_look(older, look)
    visit = open_tab("/")
    expect (look, visit.address()) == (look, changed)
    visit.close()
  }
}
