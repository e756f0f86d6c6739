// The address, the copied link and a reload give the plan that's on screen, however it came there.
import test_tabs { BrowserTab, css, open_tab }

with test_tabs

const plain_link = "?plan=135.205.82.300.10.5.10-full_sheet-mixed---v1"

// The copies, and then Ahuesado's sheets on hand and cost.
fn figures(tab: BrowserTab) -> List<Text> {
  [tab.value("Copies")] + tab.texts(css("[data-stock=ahuesado] :is(.on-hand, .cost)"))
}

fn open_copied_link(tab: BrowserTab) -> BrowserTab {
  tab.click("Copy link")
  copied = tab.copied() else ""
  expect copied.ends_with(tab.address())
  open_tab(tab.address(), browser: "phone")
}

test "after a change of language and Back, the link and a reload have the 500 copies on screen" {
  set_time_limit(120s)
  open_tab("/").click("Español")
  tab = open_tab("/index.html{plain_link}")
  tab.click("English")
  tab.type("Copies", "500")
  tab.click("Ahuesado")
  tab.type("Sheets on hand", "200")
  tab.click("Close")
  tab.back()
  if each(false, true) { tab.forward() }

  expected: List<Text> = ["500", "200 on hand", "CLP 154,000"]
  expect figures(tab) == expected and figures(open_copied_link(tab)) == expected
  tab.reload()
  expect figures(tab) == expected and figures(open_tab("/")) == expected
}

test "a change of language that doesn't load the page again still puts the last good number back" {
  set_time_limit(120s)
  open_tab("/?lang=es-CL").click("English")
  tab = open_tab("/index.es-CL.html{plain_link}")
  tab.type("Copies", "1.000")
  tab.click("Español")
  expect tab.value("Ejemplares") == "300" and tab.count(css(".corrections")) == 0
}
