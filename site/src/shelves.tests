import test_tabs { BrowserTab, css, open_tab, wait }
import ./steps {
  behind_its_back, enter, hold_for, jobs_in, listed_prices, start_tire, start_wheel, steel_set,
  toasts_in,
}

import ./stock { Kind }

with test_tabs

// There are eight of these wheels and twelve of the tires.
const steel = "Job sheet for Hagane Steel 16×6.5J +40 with Midori Eco 205/55R16 91"

// There are four of each of these, and the tire is in three sets.
const kaze = "Job sheet for Kaze Five 18×7.0J +42 with Kamisori Sport 215/40R18 89"

fn fit(tab: BrowserTab, sheet: Str) {
  tab.click(sheet)
  tab.click("Fit this set")
}

fn counts_of_steel_set(tab: BrowserTab) -> (Text, Text) {
  tab.click("Wheel stock")
  wheels = tab.value("Count of Hagane Steel 16×6.5J +40")
  tab.click("Tire stock")
  tires = tab.value("Count of Midori Eco 205/55R16 91")
  tab.click("Finder")
  (wheels, tires)
}

test "a set stays on offer until fewer than four are left, and that's remembered" {
  tab = open_tab("/")
  fit(tab, steel)
  expect listed_prices(tab).first() == "¥86,400"
  wait(1m)
  fit(tab, steel)
  tab.reload()
  expect listed_prices(tab).first() == "¥128,000" and listed_prices(tab).size == 11
}

test "fitting the last four tires withdraws every set that used them, and Undo brings them back" {
  tab = open_tab("/")
  fit(tab, kaze)
  expect listed_prices(tab)[7..] == ["¥268,400", "¥294,800"]
  tab.click("Undo")
  expect listed_prices(tab).size == 12 and not tab.is_visible("Undo")
}

test "two bays can't both fit the last set" {
  (first, second) = (open_tab("/"), open_tab("/"))
  first.click(kaze)
  second.click(kaze)
  expect second.is_visible("Fit this set")
  first.click("Fit this set")
  expect not second.is_visible("Fit this set")
  expect second.has_text(css(".job-sheet"), "no longer on offer")
}

test "a tab that missed the last set going is refused, and has nothing to undo" {
  tab = open_tab("/")
  tab.click(kaze)
  behind_its_back(tab, other => fit(other, kaze))
  before = tab.stored(:local, "stock")
  tab.click("Fit this set")
  expect toasts_in(tab) == ["That set has just gone out of stock. ×"]
  expect tab.stored(:local, "stock") == before and listed_prices(tab).size == 9
}

test "a tab that's behind fits a set that's still there, and keeps the change that it missed" {
  tab = open_tab("/")
  behind_its_back(tab, other => fit(other, kaze))
  fit(tab, steel)
  expect toasts_in(tab)
    == ["Job 2 is fitted. Four wheels and four tires were taken from stock. Undo ×"]
  expect counts_of_steel_set(tab) == ("4", "8")
  expect listed_prices(tab).size == 9
}

test "a set stays taken unless Undo is pressed, and each Undo puts back one set" {
  tab = open_tab("/")
  fit(tab, steel)
  wait(1m)
  expect counts_of_steel_set(tab) == ("4", "8")
  fit(tab, steel)
  expect counts_of_steel_set(tab) == ("0", "4")
  tab.click("Undo")
  expect counts_of_steel_set(tab) == ("4", "8")
}

test "Undo adds nothing to a stock that has since been replaced" {
  tab = open_tab("/")
  fit(tab, steel)
  tab.click("Wheel stock")
  tab.click("Restore sample stock")
  tab.click("Restore")
  tab.click("Undo")
  expect toasts_in(tab) == ["The set couldn't be put back, because its stock lines have changed. ×"]
  expect counts_of_steel_set(tab) == ("8", "12")
}

test "a tab that missed stricter limits doesn't fit a set that they rule out" {
  (field, text) = each(("Gap to the strut", "20"), ("Budget for the set", "211199"))
  tab = open_tab("/")
  tab.click(kaze)
  behind_its_back(tab, other => enter(other, field, text))
  tab.click("Fit this set")
  expect toasts_in(tab) == ["That set no longer meets the limits, so it wasn't taken from stock. ×"]
  expect tab.stored(:local, "stock") is none
  expect tab.value(field) == text and not tab.is_visible(kaze)
}

test "a tab that missed stricter limits still fits a set that meets them" {
  tab = open_tab("/")
  behind_its_back(tab, other => enter(other, "Gap to the strut", "23"))
  fit(tab, steel)
  expect counts_of_steel_set(tab) == ("4", "8")
}

test "a tab that missed a rise in price doesn't fit a set that's now over the budget" {
  tab = open_tab("/")
  enter(tab, "Budget for the set", "90000")
  behind_its_back(tab, other => {
    other.click("Tire stock")
    enter(other, "Price of Midori Eco 205/55R16 91", "14000")
  })

  fit(tab, steel)
  expect toasts_in(tab) == ["That set no longer meets the limits, so it wasn't taken from stock. ×"]
  expect counts_of_steel_set(tab) == ("8", "12")
}

// This is two bytes short of an empty stock.
const damaged = `{"wheels":{"lines":[],"next_id":1},"tires":{"lines":[],"next_id":1`

const stock_warning = "The saved stock couldn't be read, so this is the sample stock."

const nothing_changed = "Nothing was changed, because the saved stock can't be read. Restore the sample stock to replace it."

test "a saved stock that can't be read is kept, with its warning, whatever is tried" {
  change = each("fit", "hold", "count", "price", "remove")
  tab = open_tab("/")
  tab.store(:local, "stock", damaged, is_heard: each(true, false))
  if change is not "fit" | "hold" { tab.click("Wheel stock") }
  match change {
    "fit" => fit(tab, steel)
    "hold" => hold_for(tab, steel_set, "AB 12")
    "count" => enter(tab, "Count of Hagane Steel 16×6.5J +40", "5")
    "price" => enter(tab, "Price of Hagane Steel 16×6.5J +40", "5")
    else => {
      tab.click("Remove Hagane Steel 16×6.5J +40")
      tab.click(css("dialog .danger"))
    }
  }

  expect toasts_in(tab) == ["{nothing_changed} ×"]
  expect tab.is_visible(stock_warning) and counts_of_steel_set(tab) == ("8", "12")
  tab.reload()
  expect tab.is_visible(stock_warning) and tab.stored(:local, "stock") == damaged
}

test "Undo doesn't save the sample over a stock that can no longer be read" {
  tab = open_tab("/")
  fit(tab, steel)
  tab.store(:local, "stock", damaged, is_heard: each(true, false))
  tab.click("Undo")
  expect toasts_in(tab) == ["{nothing_changed} ×"]
  expect tab.is_visible(stock_warning) and tab.stored(:local, "stock") == damaged
}

test "restoring the sample replaces a stock that can't be read, once that's confirmed" {
  tab = open_tab("/")
  tab.store(:local, "stock", damaged)
  tab.click("Wheel stock")
  tab.click("Restore sample stock")
  tab.click("Cancel")
  expect tab.is_visible(stock_warning)
  tab.click("Restore sample stock")
  tab.click("Restore")
  expect not tab.is_visible(stock_warning) and tab.stored(:local, "stock.unread") == damaged
  tab.click("Finder")
  fit(tab, steel)
  expect counts_of_steel_set(tab) == ("4", "8")
}

test "a second set can be fitted while the first one's Undo shows, and each undoes its own" {
  tab = open_tab("/")
  fit(tab, steel)
  fit(tab, kaze)
  expect counts_of_steel_set(tab) == ("4", "8") and not tab.is_visible(kaze)
  expect tab.count("Undo") == 2
  tab.press("f8")
  tab.press("enter")
  expect counts_of_steel_set(tab) == ("4", "8") and tab.is_visible(kaze)
  tab.click("Undo")
  expect counts_of_steel_set(tab) == ("8", "12")
}

test "a fitting that can't be saved is refused, and the next one is saved without it" {
  tab = open_tab("/")
  tab.set_storage_full(true)
  fit(tab, kaze)
  expect toasts_in(tab) == [
    "Nothing was changed. The stock couldn't be saved, because this browser's storage is full or turned off. ×",
  ]
  tab.set_storage_full(false)
  fit(tab, steel)
  tab.reload()
  expect counts_of_steel_set(tab) == ("4", "8") and tab.is_visible(kaze)
  expect tab.stored_keys(:local) == ["stock"]
}

test "two bays can't both fit the last set after one of them has failed to save" {
  (first, second) = (open_tab("/"), open_tab("/"))
  first.set_storage_full(true)
  fit(first, steel)
  first.set_storage_full(false)
  fit(second, kaze)
  expect second.is_visible("Undo")
  expect not first.is_visible(kaze)
}

type Change = fit | hold | undo | count | price | remove | add_wheel | add_tire | restore

// Each of these changes the list of sets, once the Kaze set has been fitted.
fn make(change: Change, tab: BrowserTab) {
  if change is not :fit | :hold { tab.click("Wheel stock") }
  match change {
    :fit => fit(tab, "Job sheet for Sakura Ten 16×6.5J +48 with Midori Eco 205/55R16 91")
    :hold => hold_for(tab, steps.iwa_set, "AB 12")
    :undo => tab.click("Undo")
    :count => enter(tab, "Count of Hagane Steel 16×6.5J +40", "3")
    :price => enter(tab, "Price of Hagane Steel 16×6.5J +40", "5")
    :remove => {
      tab.click("Remove Hagane Steel 16×6.5J +40")
      tab.click(css("dialog .danger"))
    }
    :add_wheel | :add_tire => {
      if change is :add_wheel { start_wheel(tab) } else { start_tire(tab) }
      tab.click("Add to stock")
    }
    :restore => {
      tab.click("Restore sample stock")
      tab.click("Restore")
    }
  }
}

test "a change to the stock is either saved or refused, and no tab keeps a stock of its own" {
  set_time_limit(120s)
  (change, is_full) = (each(Change.all), each(true, false))
  (tab, other) = (open_tab("/"), open_tab("/"))
  fit(tab, kaze)
  before = listed_prices(other)
  tab.set_storage_full(is_full)
  make(change, tab)
  expect tab.has_text(css("body"), "couldn't be saved") == is_full
  expect (listed_prices(other) == before) == is_full
  if tab.is_visible("Add to stock") { tab.click("Cancel") }
  tab.click("Finder")
  expect listed_prices(tab) == listed_prices(other)

  // Once there's room, each tab hears the other again.
  tab.set_storage_full(false)
  fit(other, "Job sheet for Iwa Trail 17×7.5J +38 with Shizuka Tour 205/50R17 93")
  expect listed_prices(tab) == listed_prices(other)
  tab.click("Tire stock")
  enter(tab, "Price of Midori Eco 205/55R16 91", "1")
  other.click("Tire stock")
  expect other.value("Price of Midori Eco 205/55R16 91") == "1"
}

// The ids that the change gives to new lines, on each shelf.
fn new_ids_from(change: Change, tab: BrowserTab) -> List<(Kind, Int)> {
  wait(10s)
  make(change, tab)
  now = json.decode<Stock>(tab.stored(:local, "stock") else panic("nothing was saved"))
  ids_in(now).filter(id => not ids_in(sample_stock()).has(id))
}

fn ids_in(stock: Stock) -> List<(Kind, Int)> {
  stock.wheels.lines.map(line => (Kind.wheel, line.id))
    + stock.tires.lines.map(line => (Kind.tire, line.id))
}

test "a new line never gets an earlier line's id, even if the saved stock was lost in between" {
  set_time_limit(120s)
  (first, left, second) = each<(Change, Text?, Change)>(
    (:add_wheel, none, :add_wheel),
    (:add_tire, none, :add_tire),
    (:restore, none, :add_wheel),
    (:add_tire, damaged, :restore),
    (:restore, damaged, :restore),
  )
  tab = open_tab("/")
  earlier = new_ids_from(first, tab)
  tab.store(:local, "stock", left)
  tab.reload()
  later = new_ids_from(second, tab)
  expect not earlier.is_empty() and not later.is_empty()
  expect later.filter(id => earlier.has(id)) == []
}

test "a tab that's behind holds a set by the saved prices, plates and limits" {
  tab = open_tab("/")
  behind_its_back(tab, other => {
    hold_for(other, steps.iwa_set, "AB 12")
    other.click("Tire stock")
    enter(other, "Price of Midori Eco 205/55R16 91", "14000")
  })

  hold_for(tab, steel_set, "ab12")
  expect tab.has_text(css(".job-sheet"), "That plate already has a set held")
  tab.press("escape")
  hold_for(tab, steel_set, "CD 34")
  behind_its_back(tab, other => enter(other, "Budget for the set", "90000"))
  hold_for(tab, steel_set, "EF 56")
  expect jobs_in(tab) == ["2 CD 34 ¥91,600 Held", "1 AB 12 ¥143,200 Held"]
}

fn ask_to_restore(tab: BrowserTab) {
  tab.click("Wheel stock")
  tab.click("Restore sample stock")
}

test "restoring counts the holds that a tab has missed, and asks again if another is made" {
  (tab, other) = (open_tab("/"), open_tab("/"))
  behind_its_back(tab, unseen => hold_for(unseen, steel_set, "AB 12"))
  ask_to_restore(tab)
  expect tab.has_text(css("dialog"), "1 hold will be released")
  hold_for(other, steel_set, "CD 34")
  tab.click("Restore")
  expect tab.has_text(css("dialog"), "2 holds will be released")
  expect jobs_in(other) == ["2 CD 34 ¥86,400 Held", "1 AB 12 ¥86,400 Held"]
  tab.click("Restore")
  expect jobs_in(other) == ["2 CD 34 ¥86,400 Released", "1 AB 12 ¥86,400 Released"]
  expect listed_prices(other).size == 12
}

test "restoring keeps the newest book if that can be read, even if the shelves beside it can't" {
  tab = open_tab("/")
  fit(tab, kaze)
  behind_its_back(tab, other => hold_for(other, steel_set, "AB 12"))
  text = tab.stored(:local, "stock") else panic("nothing was saved")
  tab.store(:local, "stock", text.replace(`"count":12`, `"count":-1`), is_heard: each(true, false))
  ask_to_restore(tab)
  expect tab.is_visible(stock_warning) and tab.has_text(css("dialog"), "1 hold will be released")
  tab.click("Restore")
  tab.reload()
  hold_for(tab, steel_set, "AB 12")
  expect jobs_in(tab) == ["3 AB 12 ¥86,400 Held", "2 AB 12 ¥86,400 Released", "1 — ¥211,200 Fitted"]
}

test "restoring says if the book can't be read, and an old Undo doesn't pass to the new job 1" {
  (tab, other) = (open_tab("/"), open_tab("/"))
  fit(tab, steel)
  text = tab.stored(:local, "stock") else panic("nothing was saved")
  tab.store(:local, "stock", text.replace(`"number":1`, `"number":"one"`))
  ask_to_restore(other)
  expect other.has_text(css("dialog"), "The book of jobs can't be read")
  other.click("Restore")
  expect jobs_in(other) == []
  fit(other, steel)
  tab.click("Undo")
  expect toasts_in(tab)
    == ["The set couldn't be put back, because its fitting is no longer in the book. ×"]
  expect jobs_in(tab) == ["1 — ¥86,400 Fitted"] and counts_of_steel_set(tab) == ("4", "8")
}

// Saves a change over the tab's stock, from a window that last saw this one.
fn save_from(seen: Text?, tab: BrowserTab, is_heard: Bool = true) {
  other = open_tab("/", browser: "other")
  other.store(:local, "stock", seen)
  other.click("Tire stock")
  enter(other, "Price of Midori Eco 155/65R14 75", "1")
  tab.store(:local, "stock", other.stored(:local, "stock"), is_heard: is_heard)
  other.close()
}

fn losses_in(tab: BrowserTab) -> List<Text> {
  toasts_in(tab).filter(it => it.contains("wasn't kept"))
}

test "whatever the change, a tab says so just when another window has saved over it" {
  set_time_limit(120s)
  (change, was_seen) = (each(Change.all), each(true, false))
  tab = open_tab("/")
  fit(tab, kaze)
  before = tab.stored(:local, "stock")
  make(change, tab)
  save_from(if was_seen { tab.stored(:local, "stock") } else { before }, tab)
  expect losses_in(tab).size == (if was_seen { 0 } else { 1 })
}

test "a change that was saved over is named once, even in a tab that heard late, and stays shown" {
  tab = open_tab("/")
  hold_for(tab, steel_set, "EF 56")
  tab.click("Wheel stock")
  for _ in 0..2 { tab.click("Step up: Count of {steps.iwa_wheel}") }
  is_heard = each(true, false)
  save_from(none, tab, is_heard: is_heard)
  if not is_heard {
    tab.hide()
    tab.show()
  }

  save_from(tab.stored(:local, "stock"), tab)
  wait(1h)
  expect toasts_in(tab) == [
    "Another window saved at the same moment, so your change wasn't kept: holding a set for EF 56, and the count of Iwa Trail 16×7.0J +35. Check it, and try again. ×",
  ]
  expect jobs_in(tab) == []
}

test "a change isn't called lost once its save has left the record, or the stock has gone" {
  tab = open_tab("/")
  fit(tab, steel)
  if each(true, false) { wait(1m) } else { tab.store(:local, "stock", none) }
  save_from(tab.stored(:local, "stock"), tab)
  expect losses_in(tab) == []
  expect json.decode<Stock>(tab.stored(:local, "stock") else panic("nothing was saved")).saves.size
    == 1
}

test "whatever the change, it waits for another window's save, and both are kept" {
  set_time_limit(120s)
  change = each(Change.all)
  tab = open_tab("/")
  fit(tab, kaze)
  (before, prices) = (tab.stored(:local, "stock"), listed_prices(tab))
  tab.store(:local, "stock.saving", "{Clock.now().ms() + 2000}")
  make(change, tab)
  expect tab.stored(:local, "stock") == before

  save_from(before, tab)
  tab.store(:local, "stock.saving", none)
  wait(20ms)
  expect losses_in(tab) == [] and tab.stored_keys(:local) == ["stock"]
  tab.click("Finder")
  expect listed_prices(tab) != prices
  tab.click("Tire stock")
  expect tab.value("Price of Midori Eco 155/65R14 75")
    == (if change is :restore { "5900" } else { "1" })
}

test "a set that had to wait is fitted only by the limits that are saved by then" {
  (tab, other) = (open_tab("/"), open_tab("/"))
  tab.store(:local, "stock.saving", "{Clock.now().ms()}")
  fit(tab, steel)
  enter(other, "Gap to the strut", "24")
  wait(3s)
  expect toasts_in(tab) == ["That set no longer meets the limits, so it wasn't taken from stock. ×"]
  expect tab.stored_keys(:local) == ["limits"]
}

test "a window that crashed while saving holds up a change for three seconds at most" {
  tab = open_tab("/")
  now = Clock.now().ms()
  tab.store(
    :local,
    "stock.saving",
    each("{now}", "{now + 86_400_000}", "{Int.max_value()}", "soon"),
  )
  fit(tab, steel)
  wait(3.1s)
  expect counts_of_steel_set(tab) == ("4", "8")
}

test "Undo adds four to a recount, unless that would pass 999" {
  (recount, said, state, left) = each<(Text, List<Text>, Text, (Text, Text))>(
    (
      "996",
      ["The set couldn't be put back, because its stock lines have changed. ×"],
      "Fitted",
      ("996", "8"),
    ),
    ("995", [], "Released", ("999", "12")),
  )
  tab = open_tab("/")
  fit(tab, steel)
  tab.click("Wheel stock")
  enter(tab, "Count of {steps.steel_wheel}", recount)
  tab.click("Undo")
  expect toasts_in(tab) == said
  expect jobs_in(tab) == ["1 — ¥86,400 {state}"] and counts_of_steel_set(tab) == left
}

// Has another window save over the change, from the stock as it was just before.
fn expect_named(tab: BrowserTab, name: Str, make_change: fn()) {
  before = tab.stored(:local, "stock")
  make_change()
  save_from(before, tab)
  expect losses_in(tab) == [
    "Another window saved at the same moment, so your change wasn't kept: {name}. Check it, and try again. ×",
  ]
}

test "a lost fitting or Undo is named" {
  tab = open_tab("/")
  if each(true, false) {
    expect_named(tab, "fitting {steel_set}", () => fit(tab, steel))
  } else {
    fit(tab, steel)
    expect_named(tab, "undoing job 1", () => tab.click("Undo"))
  }
}

test "a lost change to a job that was held is named" {
  tab = open_tab("/")
  hold_for(tab, steel_set, "AB 12")
  steps.open_in_book(tab, 1)
  if each(true, false) {
    expect_named(tab, "fitting job 1", () => tab.click("Fit this set"))
  } else {
    for button in ["Release this set", "Release"] { tab.click(button) }
    expect_named(tab, "holding job 1 again", () => tab.click("Hold again, job 1"))
  }
}

test "a lost change to the shelves is named" {
  set_time_limit(120s)
  tire = steps.midori_tire
  tab = open_tab("/")
  tab.click("Tire stock")
  match each(Change.price, :remove, :add_wheel, :add_tire, :restore) {
    :price => expect_named(tab, "the price of {tire}", () => enter(tab, "Price of {tire}", "1"))
    :remove => {
      tab.click("Remove {tire}")
      expect_named(tab, "removing {tire}", () => tab.click("Remove"))
    }
    :add_wheel => expect_named(tab, "adding Hoshi Star 16×7.0J +44", () => make(:add_wheel, tab))
    :add_tire => expect_named(tab, "adding Yuki 195/60R16 89", () => make(:add_tire, tab))
    else => expect_named(tab, "restoring the sample stock", () => make(:restore, tab))
  }
}
