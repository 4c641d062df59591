// Holding and fitting a set from the Finder, in tabs that may have missed a change.
import test_tabs { css, open_tab, wait }
import ./steps {
  behind_its_back, enter, fit_set, hold_set, is_on_offer, iwa_set, jobs_in, listed_prices,
  midori_tire, open_sheet, scarce_set, shelved, steel_set, steel_wheel, toasts_in,
}

with test_tabs

test "a set stays on offer until fewer than four are left, and that's remembered" {
  tab = open_tab("/")
  fit_set(tab, steel_set)
  expect listed_prices(tab).first() == "¥86,400"
  wait(1m)
  fit_set(tab, steel_set)
  tab.reload()
  expect listed_prices(tab).first() == "¥128,000" and listed_prices(tab).size == 11
}

test "two bays can't both fit the last set" {
  (first, second) = (open_tab("/"), open_tab("/"))
  open_sheet(first, scarce_set)
  open_sheet(second, scarce_set)
  expect second.is_visible("Fit this set")
  first.click("Fit this set")
  expect not second.is_visible("Fit this set")
  expect second.has_text(css(".job-sheet"), "no longer on offer")
}

test "a tab that missed the last set going is refused, and has nothing to undo" {
  tab = open_tab("/")
  open_sheet(tab, scarce_set)
  behind_its_back(tab, other => fit_set(other, scarce_set))
  before = tab.stored(:local, "stock")
  tab.click("Fit this set")
  expect toasts_in(tab) == ["That set has just gone out of stock. ×"]
  expect tab.stored(:local, "stock") == before and listed_prices(tab).size == 9
}

test "a tab that's behind fits a set that's still there, and keeps the change that it missed" {
  tab = open_tab("/")
  behind_its_back(tab, other => fit_set(other, scarce_set))
  fit_set(tab, steel_set)
  expect toasts_in(tab)
    == ["Job 2 is fitted. Four wheels and four tires were taken from stock. Undo ×"]
  expect shelved(tab, steel_wheel) == ["4 with 0 held", "8 with 0 held"]
  expect listed_prices(tab).size == 9
}

test "a tab that missed stricter limits doesn't fit a set that they rule out" {
  (field, text) = each(("Gap to the strut", "20"), ("Budget for the set", "211199"))
  tab = open_tab("/")
  open_sheet(tab, scarce_set)
  behind_its_back(tab, other => enter(other, field, text))
  tab.click("Fit this set")
  expect toasts_in(tab) == ["That set no longer meets the limits, so it wasn't taken from stock. ×"]
  expect tab.stored(:local, "stock") is none
  expect tab.value(field) == text and not is_on_offer(tab, scarce_set)
}

test "a tab that missed stricter limits still fits a set that meets them" {
  tab = open_tab("/")
  behind_its_back(tab, other => enter(other, "Gap to the strut", "23"))
  fit_set(tab, steel_set)
  expect shelved(tab, steel_wheel) == ["4 with 0 held", "8 with 0 held"]
}

test "a tab that missed a rise in price doesn't fit a set that's now over the budget" {
  tab = open_tab("/")
  enter(tab, "Budget for the set", "90000")
  behind_its_back(tab, other => {
    other.click("Tire stock")
    enter(other, "Price of {midori_tire}", "14000")
  })

  fit_set(tab, steel_set)
  expect toasts_in(tab) == ["That set no longer meets the limits, so it wasn't taken from stock. ×"]
  expect shelved(tab, steel_wheel) == ["8 with 0 held", "12 with 0 held"]
}

test "a tab that's behind holds a set by the saved prices, plates and limits" {
  tab = open_tab("/")
  behind_its_back(tab, other => {
    hold_set(other, iwa_set, "AB 12")
    other.click("Tire stock")
    enter(other, "Price of {midori_tire}", "14000")
  })

  hold_set(tab, steel_set, "ab12")
  expect tab.has_text(css(".job-sheet"), "That plate already has a set held")
  tab.press("escape")
  hold_set(tab, steel_set, "CD 34")
  behind_its_back(tab, other => enter(other, "Budget for the set", "90000"))
  hold_set(tab, steel_set, "EF 56")
  expect jobs_in(tab) == ["2 CD 34 ¥91,600 Held", "1 AB 12 ¥143,200 Held"]
}
