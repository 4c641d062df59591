import test_tabs { BrowserTab, css, open_tab, wait }
import ./steps { listed_prices }

with test_tabs

// There are eight of these wheels and twelve of the tires.
const steel = "Job sheet for Hagane Steel 16×6.5J +40 with Midori Eco 205/55R16 91"

// There are four of each of these, and the tire is in three sets.
const kaze = "Job sheet for Kaze Five 18×7.0J +42 with Kamisori Sport 215/40R18 89"

fn fit(tab: BrowserTab, sheet: Str) {
  tab.click(sheet)
  tab.click("Fit this set")
}

test "a set stays on offer until fewer than four are left, and that's remembered" {
  tab = open_tab("/")
  fit(tab, steel)
  expect listed_prices(tab).first() == "¥86,400"
  wait(1m)
  fit(tab, steel)
  tab.reload()
  expect listed_prices(tab).first() == "¥128,000" and listed_prices(tab).size == 11
}

test "fitting the last four tires withdraws every set that used them, and Undo brings them back" {
  tab = open_tab("/")
  fit(tab, kaze)
  expect listed_prices(tab)[7..] == ["¥268,400", "¥294,800"]
  tab.click("Undo")
  expect listed_prices(tab).size == 12 and not tab.is_visible("Undo")
}

test "two bays can't both fit the last set" {
  (first, second) = (open_tab("/"), open_tab("/"))
  first.click(kaze)
  second.click(kaze)
  expect second.is_visible("Fit this set")
  first.click("Fit this set")
  expect not second.is_visible("Fit this set")
  expect second.has_text(css(".job-sheet"), "no longer on offer")
}
