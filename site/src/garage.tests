// A tab misses one change, makes another, and then tries to fit a set. What's saved after each of
// those is compared with a plain model.
import json
import test_tabs { BrowserTab, css, open_tab, wait }
import ./sample { sample_stock }
import ./steps { behind_its_back, enter, listed_prices }
import ./stock { Stock }

with test_tabs

// This set costs ¥86,400, and leaves 23.5 mm to the strut.
const steel_wheel = "Hagane Steel 16×6.5J +40"
const steel_sheet = "Job sheet for {steel_wheel} with Midori Eco 205/55R16 91"

type Change =
  | fit
  | fit_and_undo
  | wheels(is_short: Bool)
  | gap(is_too_wide: Bool)
  | budget(is_too_low: Bool)

data Books { wheels: Int = 8, tires: Int = 12, gap: Int = 5, budget: Int? = none }

fn Books.allow_the_set(self) -> Bool {
  @wheels >= 4 and @tires >= 4 and @gap <= 23 and (@budget else 86_400) >= 86_400
}

fn make(change: Change, tab: BrowserTab, edit books: Books) {
  match change {
    :fit | :fit_and_undo => {
      if not tab.is_visible(steel_sheet) {
        expect not books.allow_the_set()
        return
      }

      tab.click(steel_sheet)
      tab.click("Fit this set")
      expect tab.is_visible("Undo") == books.allow_the_set()
      if not books.allow_the_set() { return }
      if change is :fit_and_undo {
        tab.click("Undo")
      } else {
        books.wheels -= 4
        books.tires -= 4
        wait(1m)
      }
    }
    :wheels(is_short) => {
      books.wheels = if is_short { 3 } else { 4 }
      tab.click("Wheel stock")
      enter(tab, "Count of {steel_wheel}", "{books.wheels}")
      tab.click("Finder")
    }
    :gap(is_too_wide) => {
      books.gap = if is_too_wide { 24 } else { 23 }
      enter(tab, "Gap to the strut", "{books.gap}")
    }
    :budget(is_too_low) => {
      budget = if is_too_low { 86_399 } else { 86_400 }
      books.budget = budget
      enter(tab, "Budget for the set", "{budget}")
    }
  }
}

fn saved_books(tab: BrowserTab) -> Books {
  shelved = if tab.stored(:local, "stock") is some(text) {
    json.decode<Stock>(text)
  } else {
    sample_stock()
  }

  entered = json.decode<Limits>(tab.stored(:local, "limits") else "\{}")

  Books {
    wheels: shelved.wheels.lines[13].count,
    tires: shelved.tires.lines[12].count,
    gap: entered.min_inner_clearance,
    budget: entered.budget.map(yen => Int(yen)),
  }
}

test "whatever a tab has missed, it fits just what the saved stock and limits allow" {
  set_time_limit(120s)
  missed = each(Change.fit, :wheels(true), :wheels(false), :gap(true), :budget(true))
  made_here = each(Change.fit, :fit_and_undo, :wheels(false), :gap(false), :budget(false))
  tab = open_tab("/")
  var books = Books {}
  behind_its_back(tab, other => make(missed, other, edit books))
  expect saved_books(tab) == books
  for change in [made_here, :fit] {
    make(change, tab, edit books)
    expect saved_books(tab) == books
  }
}

test "whatever a tab has missed, it lists what a reload would once it's shown again or printed" {
  set_time_limit(120s)
  missed = each(Change.fit, :wheels(true), :gap(true))
  tab = open_tab("/")
  var books = Books {}
  make(:wheels(false), tab, edit books)
  behind_its_back(tab, other => make(missed, other, edit books))
  expect tab.is_visible(steel_sheet)
  if each(true, false) {
    tab.hide()
    tab.show()
  } else {
    tab.set_printing(true)
  }

  shown = listed_prices(tab)
  tab.reload()
  expect shown == listed_prices(tab) and not shown.has("¥86,400")
}
