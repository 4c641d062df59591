// A tab misses one change, makes another, and then tries to fit a set. What's saved after each of
// those is compared with a plain model.
import json
import test_tabs { BrowserTab, css, open_tab, wait }
import ./sample { sample_stock }
import ./steps {
  behind_its_back, enter, fit_set, is_on_offer, listed_prices, midori_tire, steel_set, steel_wheel,
}
import ./stock { Stock }

with test_tabs

type Move =
  | fit
  | fit_and_undo
  | wheels(is_short: Bool)
  | gap(is_too_wide: Bool)
  | budget(is_too_low: Bool)

// What should be saved.
data Expected { wheels: Int = 8, tires: Int = 12, gap: Int = 5, budget: Int? = none }

// The steel set costs ¥86,400, and leaves 23.5 mm to the strut.
fn Expected.allows_the_set(self) -> Bool {
  @wheels >= 4 and @tires >= 4 and @gap <= 23 and (@budget else 86_400) >= 86_400
}

fn play(move: Move, tab: BrowserTab, edit expected: Expected) {
  match move {
    :fit | :fit_and_undo => {
      if not is_on_offer(tab, steel_set) {
        expect not expected.allows_the_set()
        return
      }

      fit_set(tab, steel_set)
      expect tab.is_visible("Undo") == expected.allows_the_set()
      if not expected.allows_the_set() { return }
      if move is :fit_and_undo {
        tab.click("Undo")
      } else {
        expected.wheels -= 4
        expected.tires -= 4
        wait(1m)
      }
    }
    :wheels(is_short) => {
      expected.wheels = if is_short { 3 } else { 4 }
      tab.click("Wheel stock")
      enter(tab, "Count of {steel_wheel}", "{expected.wheels}")
      tab.click("Finder")
    }
    :gap(is_too_wide) => {
      expected.gap = if is_too_wide { 24 } else { 23 }
      enter(tab, "Gap to the strut", "{expected.gap}")
    }
    :budget(is_too_low) => {
      budget = if is_too_low { 86_399 } else { 86_400 }
      expected.budget = budget
      enter(tab, "Budget for the set", "{budget}")
    }
  }
}

fn saved_in(tab: BrowserTab) -> Expected {
  stock = if tab.stored(:local, "stock") is some(text) {
    json.decode<Stock>(text)
  } else {
    sample_stock()
  }

  entered = json.decode<Limits>(tab.stored(:local, "limits") else "\{}")
  wheels = stock.wheels.lines.first_where(line => line.part.title() == steel_wheel)
    else panic("the steel wheel has gone")
  tires = stock.tires.lines.first_where(line => line.part.title() == midori_tire)
    else panic("its tire has gone")

  Expected {
    wheels: wheels.count,
    tires: tires.count,
    gap: entered.min_inner_clearance,
    budget: entered.budget.map(yen => Int(yen)),
  }
}

test "whatever a tab has missed, it fits just what the saved stock and limits allow" {
  set_time_limit(120s)
  missed = each(Move.fit, :wheels(true), :wheels(false), :gap(true), :budget(true))
  made_here = each(Move.fit, :fit_and_undo, :wheels(false), :gap(false), :budget(false))
  tab = open_tab("/")
  var expected = Expected {}
  behind_its_back(tab, other => play(missed, other, edit expected))
  expect saved_in(tab) == expected
  for move in [made_here, :fit] {
    play(move, tab, edit expected)
    expect saved_in(tab) == expected
  }
}

test "whatever a tab has missed, it lists what a reload would once it's shown again or printed" {
  set_time_limit(120s)
  missed = each(Move.fit, :wheels(true), :gap(true))
  tab = open_tab("/")
  var expected = Expected {}
  play(:wheels(false), tab, edit expected)
  behind_its_back(tab, other => play(missed, other, edit expected))
  expect is_on_offer(tab, steel_set)
  if each(true, false) {
    tab.hide()
    tab.show()
  } else {
    tab.set_printing(true)
  }

  shown = listed_prices(tab)
  tab.reload()
  expect shown == listed_prices(tab) and not shown.has("¥86,400")
}
