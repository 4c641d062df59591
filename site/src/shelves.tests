// What's saved can't be read, or there's no room to save.
import test_tabs { css, open_tab }
import ./changes { Change, damaged_stock, make_change, stock_warning, unreadable_refusal }
import ./steps {
  enter, fit_set, hold_set, is_on_offer, listed_prices, midori_tire, remove_line, scarce_set,
  shelved, steel_set, steel_wheel, toasts_in,
}

with test_tabs

test "a saved stock that can't be read is kept, with its warning, whatever is tried" {
  change = each("fit", "hold", "count", "price", "remove")
  tab = open_tab("/")
  tab.store(:local, "stock", damaged_stock, is_heard: each(true, false))
  if change is not "fit" | "hold" { tab.click("Wheel stock") }
  match change {
    "fit" => fit_set(tab, steel_set)
    "hold" => hold_set(tab, steel_set, "AB 12")
    "count" => enter(tab, "Count of {steel_wheel}", "5")
    "price" => enter(tab, "Price of {steel_wheel}", "5")
    else => remove_line(tab, steel_wheel)
  }

  expect toasts_in(tab) == ["{unreadable_refusal} ×"]
  expect tab.is_visible(stock_warning)
    and shelved(tab, steel_wheel) == ["8 with 0 held", "12 with 0 held"]
  tab.reload()
  expect tab.is_visible(stock_warning) and tab.stored(:local, "stock") == damaged_stock
}

test "a fitting that can't be saved is refused, and the next one is saved without it" {
  tab = open_tab("/")
  tab.set_storage_full(true)
  fit_set(tab, scarce_set)
  expect toasts_in(tab) == [
    "Nothing was changed. The stock couldn't be saved, because this browser's storage is full or turned off. ×",
  ]
  tab.set_storage_full(false)
  fit_set(tab, steel_set)
  tab.reload()
  expect shelved(tab, steel_wheel) == ["4 with 0 held", "8 with 0 held"]
    and is_on_offer(tab, scarce_set)
  expect tab.stored_keys(:local) == ["stock"]
}

test "two bays can't both fit the last set after one of them has failed to save" {
  (first, second) = (open_tab("/"), open_tab("/"))
  first.set_storage_full(true)
  fit_set(first, steel_set)
  first.set_storage_full(false)
  fit_set(second, scarce_set)
  expect second.is_visible("Undo")
  expect not is_on_offer(first, scarce_set)
}

test "a change to the stock is either saved or refused, and no tab keeps a stock of its own" {
  set_time_limit(120s)
  (change, is_full) = (each(Change.all), each(true, false))
  (tab, other) = (open_tab("/"), open_tab("/"))
  fit_set(tab, scarce_set)
  before = listed_prices(other)
  tab.set_storage_full(is_full)
  make_change(change, tab)
  expect tab.has_text(css("body"), "couldn't be saved") == is_full
  expect (listed_prices(other) == before) == is_full
  if tab.is_visible("Add to stock") { tab.click("Cancel") }
  tab.click("Finder")
  expect listed_prices(tab) == listed_prices(other)

  // Once there's room, each tab hears the other again.
  tab.set_storage_full(false)
  fit_set(other, "Iwa Trail 17×7.5J +38 with Shizuka Tour 205/50R17 93")
  expect listed_prices(tab) == listed_prices(other)
  tab.click("Tire stock")
  enter(tab, "Price of {midori_tire}", "1")
  other.click("Tire stock")
  expect other.value("Price of {midori_tire}") == "1"
}
