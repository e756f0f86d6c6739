import test_tabs { css, open_tab }

with test_tabs

test "the table has the filtered papers' figures, sorts them and opens their details" {
  tab = open_tab("/")
  tab.click("Table")
  tab.click("Gray")
  expect tab.texts(css("td strong")) == ["CLP 83,000", "CLP 209,400", "CLP 251,300"]
  tab.click("Sheets")
  expect tab.texts(css("tbody button")) == ["Roneo", "Camanchaca", "Neblina"]
  tab.type("Thickest spine", "45")
  expect tab.texts(css("tbody tr:has(button) > *"))
    == ["Roneo", "88%", "4.3 mm", "7", "2", "770", "35%", "2", "CLP 83,000"]
  tab.click("Roneo")
  expect tab.texts(css("dialog h2")) == ["Roneo"]
}
