import test_tabs { BrowserTab, css, open_tab, wait }
import ./steps {
  ask_to_restore, behind_its_back, enter, fit_set, hold_set, is_on_offer, iwa_set, iwa_wheel,
  jobs_in, listed_prices, midori_tire, open_in_book, open_sheet, release_open_job, remove_line,
  restore_sample, sakura_set, saved_stock_text, scarce_set, shelved, start_tire, start_wheel,
  steel_set, steel_wheel, toasts_in,
}

import ./stock { Kind }

with test_tabs

test "a set stays on offer until fewer than four are left, and that's remembered" {
  tab = open_tab("/")
  fit_set(tab, steel_set)
  expect listed_prices(tab).first() == "¥86,400"
  wait(1m)
  fit_set(tab, steel_set)
  tab.reload()
  expect listed_prices(tab).first() == "¥128,000" and listed_prices(tab).size == 11
}

test "fitting the last four tires withdraws every set that used them, and Undo brings them back" {
  tab = open_tab("/")
  fit_set(tab, scarce_set)
  expect listed_prices(tab)[7..] == ["¥268,400", "¥294,800"]
  tab.click("Undo")
  expect listed_prices(tab).size == 12 and not tab.is_visible("Undo")
}

test "two bays can't both fit the last set" {
  (first, second) = (open_tab("/"), open_tab("/"))
  open_sheet(first, scarce_set)
  open_sheet(second, scarce_set)
  expect second.is_visible("Fit this set")
  first.click("Fit this set")
  expect not second.is_visible("Fit this set")
  expect second.has_text(css(".job-sheet"), "no longer on offer")
}

test "a tab that missed the last set going is refused, and has nothing to undo" {
  tab = open_tab("/")
  open_sheet(tab, scarce_set)
  behind_its_back(tab, other => fit_set(other, scarce_set))
  before = tab.stored(:local, "stock")
  tab.click("Fit this set")
  expect toasts_in(tab) == ["That set has just gone out of stock. ×"]
  expect tab.stored(:local, "stock") == before and listed_prices(tab).size == 9
}

test "a tab that's behind fits a set that's still there, and keeps the change that it missed" {
  tab = open_tab("/")
  behind_its_back(tab, other => fit_set(other, scarce_set))
  fit_set(tab, steel_set)
  expect toasts_in(tab)
    == ["Job 2 is fitted. Four wheels and four tires were taken from stock. Undo ×"]
  expect shelved(tab, steel_wheel) == ["4 with 0 held", "8 with 0 held"]
  expect listed_prices(tab).size == 9
}

test "a set stays taken unless Undo is pressed, and each Undo puts back one set" {
  tab = open_tab("/")
  fit_set(tab, steel_set)
  wait(1m)
  expect shelved(tab, steel_wheel) == ["4 with 0 held", "8 with 0 held"]
  fit_set(tab, steel_set)
  expect shelved(tab, steel_wheel) == ["0 with 0 held", "4 with 0 held"]
  tab.click("Undo")
  expect shelved(tab, steel_wheel) == ["4 with 0 held", "8 with 0 held"]
}

test "Undo adds nothing to a stock that has since been replaced" {
  tab = open_tab("/")
  fit_set(tab, steel_set)
  restore_sample(tab)
  tab.click("Undo")
  expect toasts_in(tab) == ["The set couldn't be put back, because its stock lines have changed. ×"]
  expect shelved(tab, steel_wheel) == ["8 with 0 held", "12 with 0 held"]
}

test "a tab that missed stricter limits doesn't fit a set that they rule out" {
  (field, text) = each(("Gap to the strut", "20"), ("Budget for the set", "211199"))
  tab = open_tab("/")
  open_sheet(tab, scarce_set)
  behind_its_back(tab, other => enter(other, field, text))
  tab.click("Fit this set")
  expect toasts_in(tab) == ["That set no longer meets the limits, so it wasn't taken from stock. ×"]
  expect tab.stored(:local, "stock") is none
  expect tab.value(field) == text and not is_on_offer(tab, scarce_set)
}

test "a tab that missed stricter limits still fits a set that meets them" {
  tab = open_tab("/")
  behind_its_back(tab, other => enter(other, "Gap to the strut", "23"))
  fit_set(tab, steel_set)
  expect shelved(tab, steel_wheel) == ["4 with 0 held", "8 with 0 held"]
}

test "a tab that missed a rise in price doesn't fit a set that's now over the budget" {
  tab = open_tab("/")
  enter(tab, "Budget for the set", "90000")
  behind_its_back(tab, other => {
    other.click("Tire stock")
    enter(other, "Price of {midori_tire}", "14000")
  })

  fit_set(tab, steel_set)
  expect toasts_in(tab) == ["That set no longer meets the limits, so it wasn't taken from stock. ×"]
  expect shelved(tab, steel_wheel) == ["8 with 0 held", "12 with 0 held"]
}

// This is two bytes short of an empty stock.
const damaged = `{"wheels":{"lines":[],"next_id":1},"tires":{"lines":[],"next_id":1`

const stock_warning = "The saved stock couldn't be read, so this is the sample stock."

const nothing_changed = "Nothing was changed, because the saved stock can't be read. Restore the sample stock to replace it."

test "a saved stock that can't be read is kept, with its warning, whatever is tried" {
  change = each("fit", "hold", "count", "price", "remove")
  tab = open_tab("/")
  tab.store(:local, "stock", damaged, is_heard: each(true, false))
  if change is not "fit" | "hold" { tab.click("Wheel stock") }
  match change {
    "fit" => fit_set(tab, steel_set)
    "hold" => hold_set(tab, steel_set, "AB 12")
    "count" => enter(tab, "Count of {steel_wheel}", "5")
    "price" => enter(tab, "Price of {steel_wheel}", "5")
    else => remove_line(tab, steel_wheel)
  }

  expect toasts_in(tab) == ["{nothing_changed} ×"]
  expect tab.is_visible(stock_warning)
    and shelved(tab, steel_wheel) == ["8 with 0 held", "12 with 0 held"]
  tab.reload()
  expect tab.is_visible(stock_warning) and tab.stored(:local, "stock") == damaged
}

test "Undo doesn't save the sample over a stock that can no longer be read" {
  tab = open_tab("/")
  fit_set(tab, steel_set)
  tab.store(:local, "stock", damaged, is_heard: each(true, false))
  tab.click("Undo")
  expect toasts_in(tab) == ["{nothing_changed} ×"]
  expect tab.is_visible(stock_warning) and tab.stored(:local, "stock") == damaged
}

test "restoring the sample replaces a stock that can't be read, once that's confirmed" {
  tab = open_tab("/")
  tab.store(:local, "stock", damaged)
  ask_to_restore(tab)
  tab.click("Cancel")
  expect tab.is_visible(stock_warning)
  restore_sample(tab)
  expect not tab.is_visible(stock_warning) and tab.stored(:local, "stock.unread") == damaged
  tab.click("Finder")
  fit_set(tab, steel_set)
  expect shelved(tab, steel_wheel) == ["4 with 0 held", "8 with 0 held"]
}

test "a second set can be fitted while the first one's Undo shows, and each undoes its own" {
  tab = open_tab("/")
  fit_set(tab, steel_set)
  fit_set(tab, scarce_set)
  expect shelved(tab, steel_wheel) == ["4 with 0 held", "8 with 0 held"]
    and not is_on_offer(tab, scarce_set)
  expect tab.count("Undo") == 2
  tab.press("f8")
  tab.press("enter")
  expect shelved(tab, steel_wheel) == ["4 with 0 held", "8 with 0 held"]
    and is_on_offer(tab, scarce_set)
  tab.click("Undo")
  expect shelved(tab, steel_wheel) == ["8 with 0 held", "12 with 0 held"]
}

test "a fitting that can't be saved is refused, and the next one is saved without it" {
  tab = open_tab("/")
  tab.set_storage_full(true)
  fit_set(tab, scarce_set)
  expect toasts_in(tab) == [
    "Nothing was changed. The stock couldn't be saved, because this browser's storage is full or turned off. ×",
  ]
  tab.set_storage_full(false)
  fit_set(tab, steel_set)
  tab.reload()
  expect shelved(tab, steel_wheel) == ["4 with 0 held", "8 with 0 held"]
    and is_on_offer(tab, scarce_set)
  expect tab.stored_keys(:local) == ["stock"]
}

test "two bays can't both fit the last set after one of them has failed to save" {
  (first, second) = (open_tab("/"), open_tab("/"))
  first.set_storage_full(true)
  fit_set(first, steel_set)
  first.set_storage_full(false)
  fit_set(second, scarce_set)
  expect second.is_visible("Undo")
  expect not is_on_offer(first, scarce_set)
}

type Change = fit | hold | undo | count | price | remove | add_wheel | add_tire | restore

// Each of these changes the list of sets, once the scarce set has been fitted.
fn make(change: Change, tab: BrowserTab) {
  if change is not :fit | :hold { tab.click("Wheel stock") }
  match change {
    :fit => fit_set(tab, sakura_set)
    :hold => hold_set(tab, iwa_set, "AB 12")
    :undo => tab.click("Undo")
    :count => enter(tab, "Count of {steel_wheel}", "3")
    :price => enter(tab, "Price of {steel_wheel}", "5")
    :remove => remove_line(tab, steel_wheel)
    :add_wheel | :add_tire => {
      if change is :add_wheel { start_wheel(tab) } else { start_tire(tab) }
      tab.click("Add to stock")
    }
    :restore => restore_sample(tab)
  }
}

test "a change to the stock is either saved or refused, and no tab keeps a stock of its own" {
  set_time_limit(120s)
  (change, is_full) = (each(Change.all), each(true, false))
  (tab, other) = (open_tab("/"), open_tab("/"))
  fit_set(tab, scarce_set)
  before = listed_prices(other)
  tab.set_storage_full(is_full)
  make(change, tab)
  expect tab.has_text(css("body"), "couldn't be saved") == is_full
  expect (listed_prices(other) == before) == is_full
  if tab.is_visible("Add to stock") { tab.click("Cancel") }
  tab.click("Finder")
  expect listed_prices(tab) == listed_prices(other)

  // Once there's room, each tab hears the other again.
  tab.set_storage_full(false)
  fit_set(other, "Iwa Trail 17×7.5J +38 with Shizuka Tour 205/50R17 93")
  expect listed_prices(tab) == listed_prices(other)
  tab.click("Tire stock")
  enter(tab, "Price of {midori_tire}", "1")
  other.click("Tire stock")
  expect other.value("Price of {midori_tire}") == "1"
}

// The ids that the change gives to new lines, on each shelf.
fn new_ids_from(change: Change, tab: BrowserTab) -> List<(Kind, Int)> {
  wait(10s)
  make(change, tab)
  now = json.decode<Stock>(saved_stock_text(tab))
  ids_in(now).filter(id => not ids_in(sample_stock()).has(id))
}

fn ids_in(stock: Stock) -> List<(Kind, Int)> {
  stock.wheels.lines.map(line => (Kind.wheel, line.id))
    + stock.tires.lines.map(line => (Kind.tire, line.id))
}

test "a new line never gets an earlier line's id, even if the saved stock was lost in between" {
  set_time_limit(120s)
  (first, left, second) = each<(Change, Text?, Change)>(
    (:add_wheel, none, :add_wheel),
    (:add_tire, none, :add_tire),
    (:restore, none, :add_wheel),
    (:add_tire, damaged, :restore),
    (:restore, damaged, :restore),
  )
  tab = open_tab("/")
  earlier = new_ids_from(first, tab)
  tab.store(:local, "stock", left)
  tab.reload()
  later = new_ids_from(second, tab)
  expect not earlier.is_empty() and not later.is_empty()
  expect later.filter(id => earlier.has(id)) == []
}

test "a tab that's behind holds a set by the saved prices, plates and limits" {
  tab = open_tab("/")
  behind_its_back(tab, other => {
    hold_set(other, iwa_set, "AB 12")
    other.click("Tire stock")
    enter(other, "Price of {midori_tire}", "14000")
  })

  hold_set(tab, steel_set, "ab12")
  expect tab.has_text(css(".job-sheet"), "That plate already has a set held")
  tab.press("escape")
  hold_set(tab, steel_set, "CD 34")
  behind_its_back(tab, other => enter(other, "Budget for the set", "90000"))
  hold_set(tab, steel_set, "EF 56")
  expect jobs_in(tab) == ["2 CD 34 ¥91,600 Held", "1 AB 12 ¥143,200 Held"]
}

test "restoring counts the holds that a tab has missed, and asks again if another is made" {
  (tab, other) = (open_tab("/"), open_tab("/"))
  behind_its_back(tab, unseen => hold_set(unseen, steel_set, "AB 12"))
  ask_to_restore(tab)
  expect tab.has_text(css("dialog"), "1 hold will be released")
  hold_set(other, steel_set, "CD 34")
  tab.click("Restore")
  expect tab.has_text(css("dialog"), "2 holds will be released")
  expect jobs_in(other) == ["2 CD 34 ¥86,400 Held", "1 AB 12 ¥86,400 Held"]
  tab.click("Restore")
  expect jobs_in(other) == ["2 CD 34 ¥86,400 Released", "1 AB 12 ¥86,400 Released"]
  expect listed_prices(other).size == 12
}

test "restoring keeps the newest book if that can be read, even if the shelves beside it can't" {
  tab = open_tab("/")
  fit_set(tab, scarce_set)
  behind_its_back(tab, other => hold_set(other, steel_set, "AB 12"))
  text = saved_stock_text(tab)
  tab.store(:local, "stock", text.replace(`"count":12`, `"count":-1`), is_heard: each(true, false))
  ask_to_restore(tab)
  expect tab.is_visible(stock_warning) and tab.has_text(css("dialog"), "1 hold will be released")
  tab.click("Restore")
  tab.reload()
  hold_set(tab, steel_set, "AB 12")
  expect jobs_in(tab) == ["3 AB 12 ¥86,400 Held", "2 AB 12 ¥86,400 Released", "1 — ¥211,200 Fitted"]
}

test "restoring says if the book can't be read, and an old Undo doesn't pass to the new job 1" {
  (tab, other) = (open_tab("/"), open_tab("/"))
  fit_set(tab, steel_set)
  text = saved_stock_text(tab)
  tab.store(:local, "stock", text.replace(`"number":1`, `"number":"one"`))
  ask_to_restore(other)
  expect other.has_text(css("dialog"), "The book of jobs can't be read")
  other.click("Restore")
  expect jobs_in(other) == []
  fit_set(other, steel_set)
  tab.click("Undo")
  expect toasts_in(tab)
    == ["The set couldn't be put back, because its fitting is no longer in the book. ×"]
  expect jobs_in(tab) == ["1 — ¥86,400 Fitted"]
    and shelved(tab, steel_wheel) == ["4 with 0 held", "8 with 0 held"]
}

// Saves a change over the tab's stock, from a window that last saw this one.
fn save_from(seen: Text?, tab: BrowserTab, is_heard: Bool = true) {
  other = open_tab("/", browser: "other")
  other.store(:local, "stock", seen)
  other.click("Tire stock")
  enter(other, "Price of Midori Eco 155/65R14 75", "1")
  tab.store(:local, "stock", other.stored(:local, "stock"), is_heard: is_heard)
  other.close()
}

fn losses_in(tab: BrowserTab) -> List<Text> {
  toasts_in(tab).filter(it => it.contains("wasn't kept"))
}

test "whatever the change, a tab says so just when another window has saved over it" {
  set_time_limit(120s)
  (change, was_seen) = (each(Change.all), each(true, false))
  tab = open_tab("/")
  fit_set(tab, scarce_set)
  before = tab.stored(:local, "stock")
  make(change, tab)
  save_from(if was_seen { tab.stored(:local, "stock") } else { before }, tab)
  expect losses_in(tab).size == (if was_seen { 0 } else { 1 })
}

test "a change that was saved over is named once, even in a tab that heard late, and stays shown" {
  tab = open_tab("/")
  hold_set(tab, steel_set, "EF 56")
  tab.click("Wheel stock")
  for _ in 0..2 { tab.click("Step up: Count of {iwa_wheel}") }
  is_heard = each(true, false)
  save_from(none, tab, is_heard: is_heard)
  if not is_heard {
    tab.hide()
    tab.show()
  }

  save_from(tab.stored(:local, "stock"), tab)
  wait(1h)
  expect toasts_in(tab) == [
    "Another window saved at the same moment, so your change wasn't kept: holding a set for EF 56, and the count of Iwa Trail 16×7.0J +35. Check it, and try again. ×",
  ]
  expect jobs_in(tab) == []
}

test "a change isn't called lost once its save has left the record, or the stock has gone" {
  tab = open_tab("/")
  fit_set(tab, steel_set)
  if each(true, false) { wait(1m) } else { tab.store(:local, "stock", none) }
  save_from(tab.stored(:local, "stock"), tab)
  expect losses_in(tab) == []
  expect json.decode<Stock>(saved_stock_text(tab)).saves.size == 1
}

test "whatever the change, it waits for another window's save, and both are kept" {
  set_time_limit(120s)
  change = each(Change.all)
  tab = open_tab("/")
  fit_set(tab, scarce_set)
  (before, prices) = (tab.stored(:local, "stock"), listed_prices(tab))
  tab.store(:local, "stock.saving", "{Clock.now().ms() + 2000}")
  make(change, tab)
  expect tab.stored(:local, "stock") == before

  save_from(before, tab)
  tab.store(:local, "stock.saving", none)
  wait(20ms)
  expect losses_in(tab) == [] and tab.stored_keys(:local) == ["stock"]
  tab.click("Finder")
  expect listed_prices(tab) != prices
  tab.click("Tire stock")
  expect tab.value("Price of Midori Eco 155/65R14 75")
    == (if change is :restore { "5900" } else { "1" })
}

test "a set that had to wait is fitted only by the limits that are saved by then" {
  (tab, other) = (open_tab("/"), open_tab("/"))
  tab.store(:local, "stock.saving", "{Clock.now().ms()}")
  fit_set(tab, steel_set)
  enter(other, "Gap to the strut", "24")
  wait(3s)
  expect toasts_in(tab) == ["That set no longer meets the limits, so it wasn't taken from stock. ×"]
  expect tab.stored_keys(:local) == ["limits"]
}

test "a window that crashed while saving holds up a change for three seconds at most" {
  tab = open_tab("/")
  now = Clock.now().ms()
  tab.store(
    :local,
    "stock.saving",
    each("{now}", "{now + 86_400_000}", "{Int.max_value()}", "soon"),
  )
  fit_set(tab, steel_set)
  wait(3.1s)
  expect shelved(tab, steel_wheel) == ["4 with 0 held", "8 with 0 held"]
}

test "Undo adds four to a recount, unless that would pass 999" {
  (recount, said, state, left) = each<(Text, List<Text>, Text, List<Text>)>(
    (
      "996",
      ["The set couldn't be put back, because its stock lines have changed. ×"],
      "Fitted",
      ["996 with 0 held", "8 with 0 held"],
    ),
    ("995", [], "Released", ["999 with 0 held", "12 with 0 held"]),
  )
  tab = open_tab("/")
  fit_set(tab, steel_set)
  tab.click("Wheel stock")
  enter(tab, "Count of {steel_wheel}", recount)
  tab.click("Undo")
  expect toasts_in(tab) == said
  expect jobs_in(tab) == ["1 — ¥86,400 {state}"] and shelved(tab, steel_wheel) == left
}

// Has another window save over the change, from the stock as it was just before.
fn expect_named(tab: BrowserTab, name: Str, make_change: fn()) {
  before = tab.stored(:local, "stock")
  make_change()
  save_from(before, tab)
  expect losses_in(tab) == [
    "Another window saved at the same moment, so your change wasn't kept: {name}. Check it, and try again. ×",
  ]
}

test "a lost fitting or Undo is named" {
  tab = open_tab("/")
  if each(true, false) {
    expect_named(tab, "fitting {steel_set}", () => fit_set(tab, steel_set))
  } else {
    fit_set(tab, steel_set)
    expect_named(tab, "undoing job 1", () => tab.click("Undo"))
  }
}

test "a lost change to a job that was held is named" {
  tab = open_tab("/")
  hold_set(tab, steel_set, "AB 12")
  open_in_book(tab, 1)
  if each(true, false) {
    expect_named(tab, "fitting job 1", () => tab.click("Fit this set"))
  } else {
    release_open_job(tab)
    expect_named(tab, "holding job 1 again", () => tab.click("Hold again, job 1"))
  }
}

test "a lost change to the shelves is named" {
  set_time_limit(120s)
  tire = midori_tire
  tab = open_tab("/")
  tab.click("Tire stock")
  match each(Change.price, :remove, :add_wheel, :add_tire, :restore) {
    :price => expect_named(tab, "the price of {tire}", () => enter(tab, "Price of {tire}", "1"))
    :remove => expect_named(tab, "removing {tire}", () => remove_line(tab, tire))
    :add_wheel => expect_named(tab, "adding Hoshi Star 16×7.0J +44", () => make(:add_wheel, tab))
    :add_tire => expect_named(tab, "adding Yuki 195/60R16 89", () => make(:add_tire, tab))
    else => expect_named(tab, "restoring the sample stock", () => make(:restore, tab))
  }
}
