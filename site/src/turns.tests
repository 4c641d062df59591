import test_tabs { open_tab, wait }
import ./changes { Change, losses_in, make_change, save_from }
import ./steps {
  enter, fit_set, hold_set, jobs_in, listed_prices, scarce_set, shelved, steel_set, steel_wheel,
  toasts_in,
}

with test_tabs

test "whatever the change, it waits for another window's save, and both are kept" {
  set_time_limit(120s)
  change = each(Change.all)
  tab = open_tab("/")
  fit_set(tab, scarce_set)
  (before, prices) = (tab.stored(:local, "stock"), listed_prices(tab))
  tab.store(:local, "stock.saving", "{Clock.now().ms() + 2000}")
  make_change(change, tab)
  expect tab.stored(:local, "stock") == before

  save_from(before, tab)
  tab.store(:local, "stock.saving", none)
  wait(20ms)
  expect losses_in(tab) == [] and tab.stored_keys(:local) == ["stock"]
  tab.click("Finder")
  expect listed_prices(tab) != prices
  tab.click("Tire stock")
  expect tab.value("Price of Midori Eco 155/65R14 75")
    == (if change is :restore { "5900" } else { "1" })
}

test "a set that had to wait is fitted only by the limits that are saved by then" {
  (tab, other) = (open_tab("/"), open_tab("/"))
  tab.store(:local, "stock.saving", "{Clock.now().ms()}")
  fit_set(tab, steel_set)
  enter(other, "Gap to the strut", "24")
  wait(3s)
  expect toasts_in(tab) == ["That set no longer meets the limits, so it wasn't taken from stock. ×"]
  expect tab.stored_keys(:local) == ["limits"]
}

test "a window that crashed while saving holds up a change for three seconds at most" {
  tab = open_tab("/")
  now = Clock.now().ms()
  tab.store(
    :local,
    "stock.saving",
    each("{now}", "{now + 86_400_000}", "{Int.max_value()}", "soon"),
  )
  fit_set(tab, steel_set)
  wait(3.1s)
  expect shelved(tab, steel_wheel) == ["4 with 0 held", "8 with 0 held"]
}

test "while one of a sheet's buttons waits for its turn, the other does nothing" {
  tab = open_tab("/")
  tab.store(:local, "stock.saving", "{Clock.now().ms()}")
  hold_set(tab, steel_set, "AB 12")
  tab.type("Plate", "CD 34")
  tab.click("Fit this set")
  wait(3.1s)
  expect jobs_in(tab) == ["1 AB 12 ¥86,400 Held"]
}
