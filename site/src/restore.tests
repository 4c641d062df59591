import test_tabs { css, open_tab }
import ./changes { damaged_stock, stock_warning }
import ./steps {
  behind_its_back, fit_set, hold_set, jobs_in, listed_prices, restore_sample, saved_stock_text,
  scarce_set, shelved, start_restore, steel_set, steel_wheel, toasts_in,
}

with test_tabs

test "restoring the sample replaces a stock that can't be read, once that's confirmed" {
  tab = open_tab("/")
  tab.store(:local, "stock", damaged_stock)
  start_restore(tab)
  tab.click("Cancel")
  expect tab.is_visible(stock_warning)
  restore_sample(tab)
  expect not tab.is_visible(stock_warning) and tab.stored(:local, "stock.unread") == damaged_stock
  tab.click("Finder")
  fit_set(tab, steel_set)
  expect shelved(tab, steel_wheel) == ["4 with 0 held", "8 with 0 held"]
}

test "restoring counts the holds that a tab has missed, and asks again if another is made" {
  (tab, other) = (open_tab("/"), open_tab("/"))
  behind_its_back(tab, unseen => hold_set(unseen, steel_set, "AB 12"))
  start_restore(tab)
  expect tab.has_text(css("dialog"), "1 hold will be released")
  hold_set(other, steel_set, "CD 34")
  tab.click("Restore")
  expect tab.has_text(css("dialog"), "2 holds will be released")
  expect jobs_in(other) == ["2 CD 34 ¥86,400 Held", "1 AB 12 ¥86,400 Held"]
  tab.click("Restore")
  expect jobs_in(other) == ["2 CD 34 ¥86,400 Released", "1 AB 12 ¥86,400 Released"]
  expect listed_prices(other).size == 12
}

test "restoring keeps the newest book if that can be read, even if the shelves beside it can't" {
  tab = open_tab("/")
  fit_set(tab, scarce_set)
  behind_its_back(tab, other => hold_set(other, steel_set, "AB 12"))
  text = saved_stock_text(tab)
  tab.store(:local, "stock", text.replace(`"count":12`, `"count":-1`), is_heard: each(true, false))
  start_restore(tab)
  expect tab.is_visible(stock_warning) and tab.has_text(css("dialog"), "1 hold will be released")
  tab.click("Restore")
  tab.reload()
  hold_set(tab, steel_set, "AB 12")
  expect jobs_in(tab) == ["3 AB 12 ¥86,400 Held", "2 AB 12 ¥86,400 Released", "1 — ¥211,200 Fitted"]
}

test "restoring says if the book can't be read, and an old Undo doesn't pass to the new job 1" {
  (tab, other) = (open_tab("/"), open_tab("/"))
  fit_set(tab, steel_set)
  text = saved_stock_text(tab)
  tab.store(:local, "stock", text.replace(`"number":1`, `"number":"one"`))
  start_restore(other)
  expect other.has_text(css("dialog"), "The book of jobs can't be read")
  other.click("Restore")
  expect jobs_in(other) == []
  fit_set(other, steel_set)
  tab.click("Undo")
  expect toasts_in(tab)
    == ["The set couldn't be put back, because its fitting is no longer in the book. ×"]
  expect jobs_in(tab) == ["1 — ¥86,400 Fitted"]
    and shelved(tab, steel_wheel) == ["4 with 0 held", "8 with 0 held"]
}
