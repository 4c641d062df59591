import test_tabs { css, open_tab }
import ./steps { fill, listed_prices, restore_sample, start_tire, start_wheel }

with test_tabs

test "a new wheel and a new tire are paired, measured and priced" {
  tab = open_tab("/")
  start_wheel(tab)
  tab.click("Add to stock")
  start_tire(tab)
  tab.click("Add to stock")
  tab.click("Finder")

  // The tire is 205 mm wide on this rim, and 406.4 + 2 × 117 mm tall.
  expect tab.texts(css(".offers tbody tr:first-child td:not(:last-child)")) == [
    "16×7.0J +44 Hoshi Star",
    "195/60R16 89 Yuki",
    "¥36,000",
    "640.4 mm",
    "+1.4%",
    "12.5 mm inside",
    "19.5 mm",
    "15.8 mm",
    "580 kg",
  ]
}

test "a mistake is explained, and the rest of the form is kept" {
  (name, text, message) = each(
    ("name", " ", "Enter the brand and model."),
    ("diameter", "61", "A rim's diameter is from 12 to 22 inches."),
    ("count", "-1", "A count is from 0 to 999."),
  )
  tab = open_tab("/")
  start_wheel(tab)
  fill(tab, [(name, text)])
  tab.click("Add to stock")
  expect tab.is_visible(message)
  expect tab.value("Offset, mm") == "44"
}

test "a name that's only a Japanese space is turned down" {
  tab = open_tab("/")
  start_wheel(tab)
  fill(tab, [("name", "\u{3000}")])
  tab.click("Add to stock")
  expect tab.is_visible("Enter the brand and model.")
}

test "a range of rims that's backward is turned down" {
  tab = open_tab("/")
  start_tire(tab)
  fill(tab, [("widest_rim", "5")])
  tab.click("Add to stock")
  expect tab.is_visible("The narrowest rim can't be wider than the widest.")
}

test "the same wheel can't be added twice, and cancelling adds nothing" {
  tab = open_tab("/")
  for _ in 0..2 {
    start_wheel(tab)
    tab.click("Add to stock")
  }

  expect tab.is_visible("That wheel is already listed. Change its count instead.")
  fill(tab, [("offset", "43")])
  tab.click("Cancel")
  expect tab.is_visible("1–25 of 33")
}

test "restoring the sample drops what was added" {
  tab = open_tab("/")
  start_tire(tab)
  tab.click("Add to stock")
  restore_sample(tab, screen: "Tire stock")
  tab.click("Finder")
  expect listed_prices(tab).size == 12
}

test "nothing is added while the saved stock can't be read, and the form says why" {
  tab = open_tab("/")
  tab.store(:local, "stock", "not a stock")
  if each(true, false) { start_wheel(tab) } else { start_tire(tab) }
  tab.click("Add to stock")
  expect tab.has_text(css("dialog .alert"), "the saved stock can't be read")
  expect tab.stored(:local, "stock") == "not a stock"
}

test "a new line has the count and the price that were entered" {
  tab = open_tab("/")
  start_wheel(tab)
  fill(tab, [("count", "3")])
  tab.click("Add to stock")
  wheel = "Hoshi Star 16×7.0J +44"
  expect (tab.value("Count of {wheel}"), tab.value("Price of {wheel}")) == ("3", "5000")

  start_tire(tab)
  fill(tab, [("count", "2")])
  tab.click("Add to stock")
  tire = "Yuki 195/60R16 89"
  expect (tab.value("Count of {tire}"), tab.value("Price of {tire}")) == ("2", "4000")
}

test "a tire may suit one rim width only, and spaces around its name don't make it another" {
  tab = open_tab("/")
  for name in ["Yuki", " Yuki "] {
    start_tire(tab)
    fill(tab, [("name", name), ("widest_rim", "5.5")])
    tab.click("Add to stock")
  }

  expect tab.is_visible("That tire is already listed. Change its count instead.")
}

test "a wheel that's typed in capitals or full-width letters isn't listed a second time" {
  tab = open_tab("/")
  for name in ["Hoshi Star", each("HOSHI STAR", "Ｈｏｓｈｉ\u{3000}Ｓｔａｒ")] {
    start_wheel(tab)
    fill(tab, [("name", name), ("count", "2")])
    tab.click("Add to stock")
  }

  expect tab.is_visible("That wheel is already listed. Change its count instead.")
}

test "a stray Escape doesn't lose a wheel that's been typed in" {
  tab = open_tab("/")
  start_wheel(tab)
  tab.press("escape")
  expect tab.is_visible("Discard this wheel?")
  tab.click("Keep editing")
  tab.click("Add to stock")
  expect tab.value("Price of Hoshi Star 16×7.0J +44") == "5000"
}

test "leaving the form by anything but its buttons asks first, just when there's an entry to lose" {
  set_time_limit(120s)
  (kind, entry) = each<(Str, (Str, Str)?)>(
    ("Wheel", none),
    ("Wheel", ("bolts", "five_114")),
    ("Tire", ("name", "Yuki")),
  )
  tab = open_tab("/")
  tab.click("{kind} stock")
  tab.click("Add a {kind.lower_ascii()}")
  if entry is some(typed) { fill(tab, [typed]) }
  has_entry = entry is not none
  if each(true, false) {
    tab.press("escape")
    expect tab.is_visible("Discard") == has_entry
    if has_entry { tab.click("Discard") }
    expect tab.count(css("dialog[open]")) == 0
    tab.reload()
    expect tab.browser_messages() == []
  } else {
    tab.reload()
    expect tab.browser_messages().has("Leave site?") == has_entry
  }
}

test "a name of over 40 characters is refused, and no field cuts what's entered" {
  tab = open_tab("/")
  start_wheel(tab)
  fill(tab, [("name", "品".repeat(41))])
  tab.click("Add to stock")
  expect tab.is_visible("A name has 40 characters at most.")
  expect tab.value("Brand and model") == "品".repeat(41) and tab.count(css("[maxlength]")) == 0
}
