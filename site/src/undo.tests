// Undoing a fitting, from its message.
import test_tabs { open_tab, wait }
import ./changes { damaged_stock, stock_warning, unreadable_refusal }
import ./steps {
  enter, fit_set, is_on_offer, jobs_in, listed_prices, restore_sample, scarce_set, shelved,
  steel_set, steel_wheel, toasts_in,
}

with test_tabs

test "fitting the last four tires withdraws every set that used them, and Undo brings them back" {
  tab = open_tab("/")
  fit_set(tab, scarce_set)
  expect listed_prices(tab)[7..] == ["¥268,400", "¥294,800"]
  tab.click("Undo")
  expect listed_prices(tab).size == 12 and not tab.is_visible("Undo")
}

test "a set stays taken unless Undo is pressed, and each Undo puts back one set" {
  tab = open_tab("/")
  fit_set(tab, steel_set)
  wait(1m)
  expect shelved(tab, steel_wheel) == ["4 with 0 held", "8 with 0 held"]
  fit_set(tab, steel_set)
  expect shelved(tab, steel_wheel) == ["0 with 0 held", "4 with 0 held"]
  tab.click("Undo")
  expect shelved(tab, steel_wheel) == ["4 with 0 held", "8 with 0 held"]
}

test "a second set can be fitted while the first one's Undo shows, and each undoes its own" {
  tab = open_tab("/")
  fit_set(tab, steel_set)
  fit_set(tab, scarce_set)
  expect shelved(tab, steel_wheel) == ["4 with 0 held", "8 with 0 held"]
    and not is_on_offer(tab, scarce_set)
  expect tab.count("Undo") == 2
  tab.press("f8")
  tab.press("enter")
  expect shelved(tab, steel_wheel) == ["4 with 0 held", "8 with 0 held"]
    and is_on_offer(tab, scarce_set)
  tab.click("Undo")
  expect shelved(tab, steel_wheel) == ["8 with 0 held", "12 with 0 held"]
}

test "Undo adds four to a recount, unless that would pass 999" {
  (recount, said, state, left) = each<(Text, List<Text>, Text, List<Text>)>(
    (
      "996",
      ["The set couldn't be put back, because its stock lines have changed. ×"],
      "Fitted",
      ["996 with 0 held", "8 with 0 held"],
    ),
    ("995", [], "Released", ["999 with 0 held", "12 with 0 held"]),
  )
  tab = open_tab("/")
  fit_set(tab, steel_set)
  tab.click("Wheel stock")
  enter(tab, "Count of {steel_wheel}", recount)
  tab.click("Undo")
  expect toasts_in(tab) == said
  expect jobs_in(tab) == ["1 — ¥86,400 {state}"] and shelved(tab, steel_wheel) == left
}

test "Undo adds nothing to a stock that has since been replaced" {
  tab = open_tab("/")
  fit_set(tab, steel_set)
  restore_sample(tab)
  tab.click("Undo")
  expect toasts_in(tab) == ["The set couldn't be put back, because its stock lines have changed. ×"]
  expect shelved(tab, steel_wheel) == ["8 with 0 held", "12 with 0 held"]
}

test "Undo doesn't save the sample over a stock that can no longer be read" {
  tab = open_tab("/")
  fit_set(tab, steel_set)
  tab.store(:local, "stock", damaged_stock, is_heard: each(true, false))
  tab.click("Undo")
  expect toasts_in(tab) == ["{unreadable_refusal} ×"]
  expect tab.is_visible(stock_warning) and tab.stored(:local, "stock") == damaged_stock
}
