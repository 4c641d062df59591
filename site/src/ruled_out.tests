import json
import test_tabs { css, open_tab }
import ./helpers { plain_tire, plain_wheel, stock_of }
import ./parts { Wheel }
import ./steps { enter, hold_set, iwa_set, jobs_in, listed_prices, toasts_in }

with test_tabs

test "every pairing that isn't listed is counted once, by its first failure" {
  tab = open_tab("/")
  expect tab.texts(css(".ruled-out h2")) == ["184 of 196 pairings ruled out"]
  expect tab.texts(css(".ruled-out li")) == [
    "Wrong bolt pattern 129", "Rim width doesn't suit the tire 7", "Fewer than four in stock 10",
    "Load rating too low 8", "Speedometer too far off 27", "Too far out at the fender 2",
    "Too close to the strut 1",
  ]

  // The first bar is 129 / 184 of the full width.
  expect (tab.attribute(css("li:first-child .bar"), "style") else "").contains("70%")
}

test "when nothing fits, the page says which one change would help" {
  tab = open_tab("/")
  enter(tab, "Budget for the set", "100000")
  enter(tab, "Gap to the strut", "25")
  expect tab.count(css(".finalist-card")) == 0 and listed_prices(tab) == []
  expect tab.texts(css(".nothing-fits li")) == ["Too close to the strut 1", "Over budget 1"]

  enter(tab, "Budget for the set", "")
  expect listed_prices(tab) == ["¥143,200"]
  expect tab.count(css(".nothing-fits")) == 0
}

test "it says so when no one change would help" {
  tab = open_tab("/")
  enter(tab, "Budget for the set", "1")
  enter(tab, "Gap to the strut", "40")
  expect tab.has_text(css(".nothing-fits"), "Changing any one limit wouldn't help.")
}

test "a rim that sticks out has its own count, unless the set is past the fender limit too" {
  tab = open_tab("/")
  tab.click("Hayate GT")
  enter(tab, "Past the fender", "10")
  expect tab.texts(css(".ruled-out li:nth-last-child(-n+3)"))
    == ["Too far out at the fender 1", "Rim outside the bodywork 2", "Too close to the strut 1"]

  enter(tab, "Past the fender", "0")
  expect listed_prices(tab).size == 12
  expect tab.texts(css(".ruled-out li:last-child")) == ["Too far out at the fender 4"]
}

test "a pairing that's past the fender limit isn't a near miss if its rim sticks out" {
  tab = open_tab("/")
  tab.click("Mame 660")
  enter(tab, "Past the fender", "-20")
  expect tab.texts(css(".nothing-fits li")) == ["Too far out at the fender 12"]
}

test "a pairing that fails only by its rim isn't a near miss either" {
  // On the Nagare, this rim is 0.25 mm outside the rear fender, and its tire is 7.5 mm outside.
  tab = open_tab("/")
  stock = stock_of([Wheel { ..plain_wheel, offset: 24 }], [plain_tire])
  tab.store(:local, "stock", json.encode(stock))
  enter(tab, "Past the fender", "10")
  expect tab.texts(css(".ruled-out li")) == ["Rim outside the bodywork 1"]
  expect tab.has_text(css(".nothing-fits"), "Changing any one limit wouldn't help.")
}

test "a held set is withdrawn for every car, and its pairings have their own count" {
  tab = open_tab("/")
  tab.click("Kujira")
  expect listed_prices(tab).has("¥152,000")
  tab.click("Nagare")
  hold_set(tab, iwa_set, "品川 300 さ 12-34")
  expect toasts_in(tab) == ["Job 1 is held for 品川 300 さ 12-34, at ¥143,200. ×"]
  expect jobs_in(tab) == ["1 品川 300 さ 12-34 ¥143,200 Held"]
  expect listed_prices(tab).size == 11
  expect tab.texts(css(".ruled-out li"))[2..6] == [
    "Fewer than four in stock 10",
    "Held for another customer 5",
    "Load rating too low 7",
    "Speedometer too far off 24",
  ]

  tab.click("Kujira")
  expect listed_prices(tab).size == 7 and not listed_prices(tab).has("¥152,000")
}
