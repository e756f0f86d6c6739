// The address, the copied link and a reload give the plan that's on screen, however it came there.
import test_tabs { BrowserTab, css, open_tab }
import ./helpers {
  Link, card, digits_of, give, label, open_copied_link, open_link, other_browser, tall_book,
}

with test_tabs

// The copies, and then Ahuesado's sheets on hand and cost.
fn figures(tab: BrowserTab) -> List<Text> {
  [tab.value("Copies")] + card(tab, "ahuesado", [:on_hand, :cost])
}

test "after a change of language and Back, the link and a reload have the 500 copies on screen" {
  set_time_limit(120s)
  open_tab("/").click("Español")
  tab = open_tab(Link {}.address(document: "index.html"))
  tab.click("English")
  tab.type("Copies", "500")
  give(tab, "Ahuesado", "200")
  tab.back()
  if each(false, true) { tab.forward() }

  expected: List<Text> = ["500", "200 on hand", "CLP 154,000"]
  expect figures(tab) == expected and figures(open_copied_link(tab, other_browser)) == expected
  tab.reload()
  expect figures(tab) == expected and figures(open_tab("/")) == expected
}

test "a change of language that doesn't load the page again still puts the last good number back" {
  set_time_limit(120s)
  open_tab("/?lang=es-CL").click("English")
  tab = open_tab(Link {}.address(document: "index.es-CL.html"))
  tab.type("Copies", "1.000")
  tab.click("Español")
  expect tab.value("Ejemplares") == "300" and tab.count(css(".corrections")) == 0
}

type Step = language | fragment | other_link | back | forward | reload | copies | refusal | count
type Steps = List<Step> where it.size <= 6

// The digits of the job's heading and of each card, which are the same in either language.
fn plan_on_screen(tab: BrowserTab) -> List<Text> {
  tab.texts(css("main h2, .paper-card :is(.on-hand, .cost, dd)")).map(text => digits_of(text))
}

fn take_step(tab: BrowserTab, step: Step, number: Int) {
  match step {
    :language => {
      tab.click(label(tab, "Español", "English"))
      expect tab.count(css(".corrections")) == 0
    }
    :fragment => tab.visit("{tab.address().cut('#').0}#{number}")
    :other_link => tab.visit(Link { ..tall_book, copies: number }.address(document: "index.html"))
    :back => tab.back()
    :forward => tab.forward()
    :reload => tab.reload()
    :copies => tab.type(label(tab, "Copies", "Ejemplares"), "{number}")
    :refusal => tab.type(label(tab, "Copies", "Ejemplares"), "1.0")
    :count => {
      tab.click("Ascensor")
      tab.type(label(tab, "Sheets on hand", "Pliegos guardados"), "{number}")
      tab.press("escape")
    }
  }
}

test "however we move through the history, the link and a reload give what's on screen" (
  steps: Steps,
  is_named_spanish: Bool,
) {
  set_time_limit(300s)
  tab = open_link(Link { ..tall_book, copies: 1 }, language: "es-CL")
  document = if is_named_spanish { "index.es-CL.html" } else { "index.html" }
  tab.visit(Link { ..tall_book, copies: 2 }.address(document: document))

  // How many addresses Back and Forward have to go to.
  var behind = 1, ahead = 0
  for index, step in [Step.language, :copies] + steps {
    match step {
      :back if behind == 0 => continue
      :forward if ahead == 0 => continue
      :back => (behind, ahead) = (behind - 1, ahead + 1)
      :forward => (behind, ahead) = (behind + 1, ahead - 1)
      :language | :fragment | :other_link => (behind, ahead) = (behind + 1, 0)
      else => {}
    }

    take_step(tab, step, 3 + index)
  }

  shown = plan_on_screen(tab)
  if tab.count(css(".corrections")) == 0 {
    expect plan_on_screen(open_copied_link(tab, other_browser)) == shown
  }

  tab.reload()
  expect plan_on_screen(tab) == shown
}
