// The page on a phone's screen.
import test_tabs { css, open_tab }
import ./helpers { resize_to_phone }

with test_tabs

test "every view fits a phone" {
  set_time_limit(120s)
  tab = open_tab("/")
  resize_to_phone(tab)
  for step in ["Compare Pluma", "Compare Roneo", "Cutting", "Table", "Compare (2)", "Pluma"] {
    tab.click(step)
    expect not tab.overflows_horizontally(css("html"))
  }

  expect not tab.overflows_horizontally(css("dialog"))
}

test "on a phone, the filters wait behind a button" {
  tab = open_tab("/")
  resize_to_phone(tab)
  expect not tab.is_visible("The paper")
  tab.click("Filters and workshop")
  expect tab.is_visible("The paper")
}
