// The filters, and the order of the cards.
import test_tabs { BrowserTab, css, open_tab }

with test_tabs

test "shades add to each other, and a second press takes one away" {
  tab = open_tab("/")
  tab.click("Gray")
  expect tab.texts(css("h3")) == ["Roneo", "Neblina", "Camanchaca"]
  tab.click("Cream")
  expect tab.texts(css(".count")) == ["7 of 21 papers"]
  tab.click("Gray")
  expect tab.texts(css("h3")) == ["Pluma", "Papaya", "Pluma Doble", "Miel de Ulmo"]
}

test "opacity and spine narrow the papers together, until they are cleared" {
  tab = open_tab("/")
  tab.type("Opacity", "97")
  expect tab.texts(css(".spine")) == ["5.0 mm", "7.1 mm", "8.4 mm", "7.2 mm", "12.2 mm", "10.3 mm"]
  tab.type("Thinnest spine", "72")
  expect tab.texts(css("output")) == ["at least 97%", "at least 7.2 mm"]
  tab.type("Thickest spine", "103")
  expect tab.texts(css("output")) == ["at least 97%", "7.2 mm to 10.3 mm"]
  expect tab.texts(css("h3")) == ["Miel de Ulmo", "Opalina", "Trapo"]

  tab.click("Clear filters")
  expect tab.texts(css("output")) == ["any", "any"] and tab.count(css("h3")) == 21
  expect (tab.value("Thinnest spine"), tab.value("Thickest spine")) == ("0", "130")
}

test "the filters aren't in the address, and go at a reload" {
  tab = open_tab("/")
  address = tab.address()
  tab.click("Gray")
  tab.type("Thickest spine", "53")
  expect settings(tab) == ["Gray", "any", "at most 5.3 mm", ""]
  expect tab.texts(css("h3")) == ["Roneo", "Neblina"] and tab.address() == address

  tab.reload()
  expect settings(tab) == ["", "any", "any", ""] and tab.count(css("h3")) == 21
}

test "a longer book keeps the limit that was set, and gains no other" {
  tab = open_tab("/")
  tab.type("Thinnest spine", "50")
  tab.type("Pages", "400")
  expect tab.texts(css("output")) == ["any", "at least 5.0 mm"] and tab.count(css("h3")) == 21
  expect (tab.value("Thinnest spine"), tab.value("Thickest spine")) == ("50", "580")
}

test "a limit that a shorter book can't reach is still shown, and can be lifted" {
  tab = open_tab("/")
  tab.type("Thinnest spine", "100")
  tab.type("Pages", "16")
  expect tab.is_visible("at least 10.0 mm")
    and tab.is_visible("No paper passes all of your filters.")
  tab.click("Show every paper")
  expect tab.count(css("h3")) == 21
}

test "the papers can be put in each order" {
  tab = open_tab("/")
  tab.click("Cream")
  tab.type("Order", "Least waste first")

  // Both Plumas waste 35%, so the cheaper comes first.
  expect tab.texts(css("h3")) == ["Miel de Ulmo", "Pluma", "Pluma Doble", "Papaya"]
  tab.type("Order", "Fewest blank pages first")
  expect tab.texts(css("h3")) == ["Papaya", "Pluma Doble", "Miel de Ulmo", "Pluma"]
  tab.type("Order", "Thinnest first")
  expect tab.texts(css(".spine")) == ["5.0 mm", "6.2 mm", "7.6 mm", "8.4 mm"]
  tab.type("Order", "Thickest first")
  expect tab.texts(css(".spine")) == ["8.4 mm", "7.6 mm", "6.2 mm", "5.0 mm"]
  tab.click("Gray")
  tab.type("Order", "Most opaque first")
  expect tab.texts(css("h3"))[..3] == ["Camanchaca", "Miel de Ulmo", "Neblina"]
}

test "moving one of the spine's thumbs keeps the other's limit, even one beyond the track" {
  tab = open_tab("/")
  tab.type("Thickest spine", "80")
  tab.type("Pages", "48")
  tab.type("Thinnest spine", "30")
  expect tab.texts(css("output")) == ["any", "3.0 mm to 8.0 mm"]
}

// What the page says of each filter: the shades, the opacity, and the spine's two limits.
fn settings(tab: BrowserTab) -> List<Text> {
  outputs = tab.texts(css("output"))
  (thinnest, thickest) = outputs[1].cut_text(" to ")
  [tab.texts(css(".shades [aria-pressed=true]")).join(" "), outputs[0], thinnest, thickest else ""]
}

// These books' tracks end before both limits, at the first, between them, at the second and beyond.
test "each filter's control changes its own setting and no other, at any length of book" {
  set_time_limit(120s)
  pages = each(16, 40, 48, 52, 82)
  tab = open_tab("/")
  tab.click("Gray")
  tab.type("Thinnest spine", "60")
  tab.type("Thickest spine", "80")
  tab.type("Pages", "{pages}")
  expect settings(tab) == ["Gray", "any", "6.0 mm", "8.0 mm"]

  tab.click("Cream")
  expect settings(tab) == ["Cream Gray", "any", "6.0 mm", "8.0 mm"]
  tab.type("Opacity", "90")
  expect settings(tab) == ["Cream Gray", "at least 90%", "6.0 mm", "8.0 mm"]

  if each(true, false) {
    tab.type("Thinnest spine", "20")
    expect settings(tab) == ["Cream Gray", "at least 90%", "2.0 mm", "8.0 mm"]
    tab.type("Thickest spine", "45")
    expect settings(tab) == ["Cream Gray", "at least 90%", "2.0 mm", "4.5 mm"]
  } else {
    // This thumb stops at the other, so it can't move at all while both are at the track's end.
    tab.press_in("Thickest spine", "home")
    thickest = if pages <= 40 { "8.0 mm" } else { "6.0 mm" }
    expect settings(tab) == ["Cream Gray", "at least 90%", "6.0 mm", thickest]
  }
}
