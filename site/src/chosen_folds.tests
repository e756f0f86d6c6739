import test_tabs { css, open_tab }

with test_tabs

test "a chosen fold that takes another pack is marked in the table and on the workshop's sheet" {
  set_time_limit(120s)
  tab = open_tab("/")
  tab.click("Table")
  tab.click("Ahuesado")
  tab.click(css("[data-pages='16']"))
  tab.click("Close")

  // The best buy takes three packs.
  expect tab.texts(css("tbody tr", showing: "Ahuesado"))
    == ["Ahuesado Your fold 90% 4.5 mm 6 2 858 52% 4 CLP 154,000"]

  tab.click("Ahuesado")
  tab.set_printing(true)
  expect tab.has_text(css("dialog"), "Your fold")
}
