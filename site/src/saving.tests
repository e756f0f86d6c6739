import test_tabs { css, open_tab }

with test_tabs

test "a copied link gives the other partner the same book, folds and shortlist" {
  tab = open_tab("/")
  tab.type("Copies", "150")
  tab.click("Compare Ascensor")
  tab.click("Ascensor")
  tab.click(css("[data-pages='16']"))
  tab.click("Close")
  tab.click("Copy link")
  copied = tab.copied() else ""
  expect copied.starts_with("http") and copied.ends_with(tab.address())

  partner = open_tab(tab.address(), browser: "phone")
  expect partner.value("Copies") == "150"
  partner.click("Compare (1)")
  expect partner.texts(css("dd")) == ["5 × 16 + 4", "2", "844", "76%"]
}

test "two tabs keep their own runs, and a new visit starts from the latest" {
  (first, second) = (open_tab("/"), open_tab("/"))
  first.type("Pages", "48")
  second.type("Pages", "120")
  expect open_tab("/").value("Pages") == "120"
  first.reload()
  second.reload()
  expect (first.value("Pages"), second.value("Pages")) == ("48", "120")
}

test "a reload keeps the plan even when the storage is full" {
  tab = open_tab("/")
  tab.set_storage_full(true)
  tab.type("Pages", "48")
  tab.reload()
  expect tab.value("Pages") == "48"
}

test "a damaged link is reported, and a sound one isn't" {
  warning = "That link is damaged, so this isn't the book that it was made for."
  expect open_tab("/?plan=135.205.9999").is_visible(warning)
  expect not open_tab("/?plan=135.205.64.300.10.5.10-digital-equal---v1").is_visible(warning)
}

test "looking at a partner's link doesn't replace the plan that the browser keeps" {
  own = open_tab("/")
  own.type("Pages", "48")
  own.click("Compare Pluma")
  own.close()
  open_tab("/?plan=135.205.64.300.10.5.10-digital-equal---v1").close()

  next_day = open_tab("/")
  expect next_day.value("Pages") == "48" and next_day.is_checked("Compare Pluma")
}
