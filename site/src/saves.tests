// Another window saves over a change, and the window that made it says so.
import json
import test_tabs { BrowserTab, open_tab, wait }
import ./changes { Change, losses_in, make_change, save_from }
import ./steps {
  enter, fit_set, hold_set, iwa_wheel, jobs_in, midori_tire, open_in_book, release_open_job,
  remove_line, saved_stock_text, scarce_set, steel_set, toasts_in,
}
import ./stock { Stock }

with test_tabs

test "whatever the change, a tab says so just when another window has saved over it" {
  set_time_limit(120s)
  (change, was_seen) = (each(Change.all), each(true, false))
  tab = open_tab("/")
  fit_set(tab, scarce_set)
  before = tab.stored(:local, "stock")
  make_change(change, tab)
  save_from(if was_seen { tab.stored(:local, "stock") } else { before }, tab)
  expect losses_in(tab).size == (if was_seen { 0 } else { 1 })
}

test "a change that was saved over is named once, even in a tab that heard late, and stays shown" {
  tab = open_tab("/")
  hold_set(tab, steel_set, "EF 56")
  tab.click("Wheel stock")
  for _ in 0..2 { tab.click("Step up: Count of {iwa_wheel}") }
  is_heard = each(true, false)
  save_from(none, tab, is_heard: is_heard)
  if not is_heard {
    tab.hide()
    tab.show()
  }

  save_from(tab.stored(:local, "stock"), tab)
  wait(1h)
  expect toasts_in(tab) == [
    "Another window saved at the same moment, so your change wasn't kept: holding a set for EF 56, and the count of Iwa Trail 16×7.0J +35. Check it, and try again. ×",
  ]
  expect jobs_in(tab) == []
}

test "a change isn't called lost once its save has left the record, or the stock has gone" {
  tab = open_tab("/")
  fit_set(tab, steel_set)
  if each(true, false) { wait(1m) } else { tab.store(:local, "stock", none) }
  save_from(tab.stored(:local, "stock"), tab)
  expect losses_in(tab) == []
  expect json.decode<Stock>(saved_stock_text(tab)).saves.size == 1
}

// Has another window save over the change, from the stock as it was just before.
fn expect_named(tab: BrowserTab, name: Str, act: fn()) {
  before = tab.stored(:local, "stock")
  act()
  save_from(before, tab)
  expect losses_in(tab) == [
    "Another window saved at the same moment, so your change wasn't kept: {name}. Check it, and try again. ×",
  ]
}

test "a lost fitting or Undo is named" {
  tab = open_tab("/")
  if each(true, false) {
    expect_named(tab, "fitting {steel_set}", () => fit_set(tab, steel_set))
  } else {
    fit_set(tab, steel_set)
    expect_named(tab, "undoing job 1", () => tab.click("Undo"))
  }
}

test "a lost change to a job that was held is named" {
  tab = open_tab("/")
  hold_set(tab, steel_set, "AB 12")
  open_in_book(tab, 1)
  if each(true, false) {
    expect_named(tab, "fitting job 1", () => tab.click("Fit this set"))
  } else {
    release_open_job(tab)
    expect_named(tab, "holding job 1 again", () => tab.click("Hold again, job 1"))
  }
}

test "a lost change to the shelves is named" {
  set_time_limit(120s)
  tire = midori_tire
  tab = open_tab("/")
  tab.click("Tire stock")
  match each(Change.price, :remove, :add_wheel, :add_tire, :restore) {
    :price => expect_named(tab, "the price of {tire}", () => enter(tab, "Price of {tire}", "1"))
    :remove => expect_named(tab, "removing {tire}", () => remove_line(tab, tire))
    :add_wheel =>
      expect_named(tab, "adding Hoshi Star 16×7.0J +44", () => make_change(:add_wheel, tab))
    :add_tire => expect_named(tab, "adding Yuki 195/60R16 89", () => make_change(:add_tire, tab))
    else => expect_named(tab, "restoring the sample stock", () => make_change(:restore, tab))
  }
}
