// Links that are copied, reloaded or damaged. history.tests has those that Back and Forward reach.
import test_tabs { css, open_tab }
import ./helpers {
  choose_fold, damage_warning, open_copied_link, open_link, other_browser, partners_link,
}

with test_tabs

test "a copied link gives the other partner the same book, folds and shortlist" {
  tab = open_tab("/")
  tab.type("Copies", "150")
  tab.click("Compare Ascensor")
  choose_fold(tab, "Ascensor", 16)

  partner = open_copied_link(tab, other_browser)
  expect (tab.copied() else "").starts_with("http")
  expect partner.value("Copies") == "150"
  partner.click("Compare (1)")
  expect partner.texts(css("dd")) == ["5 × 16 + 4", "2", "844", "76%"]
}

test "a reload keeps the plan even when the storage is full" {
  tab = open_tab("/")
  tab.set_storage_full(true)
  tab.type("Pages", "48")
  tab.reload()
  expect tab.value("Pages") == "48"
}

test "a damaged link is reported, and a sound one isn't" {
  expect open_tab("/?plan=135.205.9999").is_visible(damage_warning)
  expect not open_link(partners_link).is_visible(damage_warning)
}
