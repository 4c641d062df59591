import test_tabs { BrowserTab, css, open_tab, wait }
import ./steps {
  behind_its_back, enter, fill, hold_set, iwa_set, iwa_wheel, listed_prices, midori_tire,
  remove_line, restore_sample, shelved, start_tire, start_wheel, steel_set, steel_wheel, toasts_in,
}

with test_tabs

fn open_shelf(name: Str) -> BrowserTab {
  tab = open_tab("/")
  tab.click(name)
  tab
}

fn row_for(tab: BrowserTab, search: Str) -> List<Text> {
  tab.type("Search", search)
  tab.texts(css(".stock tbody td:nth-child(-n+4)"))
}

test "each line says how many sets it's in, or what stopped it" {
  tab = open_shelf("Wheel stock")
  expect row_for(tab, "kaze 17×7.0J +40")
    == ["17×7.0J +40 Kaze Five", "5×114.3, 73.1 mm bore", "In 2 sets", "760 kg"]
  expect row_for(tab, "5×115")[2] == "Wrong bolt pattern"
  expect row_for(tab, "17×7.0J +45")[2] == "Fewer than four in stock"

  tab.click("Tire stock")
  expect row_for(tab, "215/45R17")
    == ["215/45R17 87 Midori Eco", "7.0J to 8.0J rims", "Load rating too low", "545 kg"]
  tab.click("Hayate GT")
  expect row_for(tab, "215/45R17")[2] == "In 2 sets"
}

test "a tire may stand out within the limit, and a wheel whose rim does is told why it's in no set" {
  tab = open_tab("/")
  tab.click("Mame 660")
  enter(tab, "Past the fender", "5")
  expect listed_prices(tab).size == 12
  expect not tab.texts(css(".offers .part")).has("15×6.0J +43 Kaze Five")
  tab.type("Search", "kaze 14×5.5J 165/60R14")
  expect tab.texts(css(".offers td:is(:nth-child(-n+3), :nth-child(6))"))
    == ["14×5.5J +42 Kaze Five", "165/60R14 75 Shizuka Tour", "¥84,400", "1.0 mm outside"]

  tab.click("Wheel stock")
  expect row_for(tab, "kaze 15×6.0J +43")[2] == "Rim outside the bodywork"
}

test "a rim that's exactly flush passes, and one that's 1 mm outside at the front alone doesn't" {
  tab = open_tab("/")
  tab.click("Kamoshika")
  enter(tab, "Past the fender", "10")
  enter(tab, "Gap to the strut", "0")
  start_tire(tab)
  fill(tab, [("width", "235"), ("aspect", "55"), ("rim_diameter", "17"), ("load_index", "99")])
  fill(tab, [("narrowest_rim", "7.0"), ("widest_rim", "9.0"), ("count", "4")])
  tab.click("Add to stock")
  for offset in ["45", "44"] {
    start_wheel(tab)
    fill(tab, [("diameter", "17"), ("width", "9.0"), ("offset", offset), ("bore", "73.1")])
    fill(tab, [("max_load", "800"), ("count", "4")])
    tab.click("Add to stock")
  }

  expect row_for(tab, "hoshi +44")[2] == "Rim outside the bodywork"
  tab.click("Finder")
  tab.type("Search", "hoshi")
  expect tab.texts(css(".offers td:is(:nth-child(-n+2), :nth-child(6))"))
    == ["17×9.0J +45 Hoshi Star", "235/55R17 99 Yuki", "flush"]
}

test "a set comes and goes as its count passes four" {
  tab = open_shelf("Wheel stock")
  enter(tab, "Count of {steel_wheel}", "3")
  tab.click("Finder")
  expect listed_prices(tab).first() == "¥128,000"
  tab.click("Wheel stock")
  enter(tab, "Count of {steel_wheel}", "4")
  tab.click("Finder")
  expect listed_prices(tab).first() == "¥86,400"
}

test "a tire's new count and price reach a finder in another tab" {
  (shelf, finder) = (open_shelf("Tire stock"), open_tab("/"))
  enter(shelf, "Price of {midori_tire}", "10000")
  enter(shelf, "Count of Shizuka Tour 205/50R17 93", "0")
  expect listed_prices(finder)[..4] == ["¥75,600", "¥117,200", "¥132,400", "¥180,800"]
}

test "a count that makes no sense is turned down" {
  tab = open_shelf("Wheel stock")
  enter(tab, "Count of {steel_wheel}", each("-4", "1000", ""))
  tab.focus("Search")
  expect tab.value("Count of {steel_wheel}") == "8"
}

test "a line is removed only once that's confirmed" {
  tab = open_shelf("Wheel stock")
  tab.click("Remove {steel_wheel}")
  tab.click("Cancel")
  remove_line(tab, steel_wheel)
  tab.click("Finder")
  expect listed_prices(tab).first() == "¥128,000"
}

test "a line that another tab removes first takes no other line with it" {
  (first, second) = (open_shelf("Wheel stock"), open_shelf("Wheel stock"))
  for tab in [first, second] { tab.click("Remove {steel_wheel}") }
  for tab in [first, second] { tab.click("Remove") }
  expect second.is_visible("That line has been removed in another tab.")
  expect second.is_visible("1–25 of 31")
}

test "a wheel's price and a tire's removal each change their own shelf" {
  tab = open_shelf("Wheel stock")
  enter(tab, "Price of Kaze Five 17×7.0J +40", "1000")
  tab.click("Tire stock")
  remove_line(tab, midori_tire)
  tab.click("Finder")
  expect listed_prices(tab)[..3] == ["¥83,200", "¥98,800", "¥169,600"]
}

test "each search finds a wheel by its size, however that's usually written" {
  tab = open_tab("/")
  start_wheel(tab)
  tab.click("Add to stock")
  start_wheel(tab)
  fill(tab, [("offset", "-5")])
  tab.click("Add to stock")
  (flush, deep) = ("16×7.0J +44", "16×7.0J −5")
  sizes: List<Text> = ["16×7.0J", "16x7.0J", "16X7", "16x7J", "16×7J", "16 x 7J"]
  for size in sizes + ["5×114.3", "5x114.3"] {
    tab.type("Search", "hoshi {size}")
    expect tab.texts(css(".stock .part b")).sorted() == [flush, deep]
  }

  for (typed, found) in [("−5", deep), ("-5", deep), ("+44", flush)] {
    tab.type("Search", "hoshi {typed}")
    expect tab.texts(css(".stock .part b")) == [found]
  }

  tab.click("Finder")
  for size in sizes {
    tab.type("Search", "hoshi {size} 205/55R16")
    expect tab.texts(css(".offers td:first-child b")) == [flush]
  }

  // 7J isn't 7.5J.
  tab.type("Search", "17x7J")
  expect listed_prices(tab) == ["¥165,200", "¥169,600", "¥180,800"]
}

test "a removal that's confirmed after the stock was lost and restored takes no other line" {
  tab = open_tab("/")
  start_wheel(tab)
  tab.click("Add to stock")
  tab.click("Remove Hoshi Star 16×7.0J +44")
  wait(1m)
  tab.store(:local, "stock", "not a stock")
  restore_sample(open_tab("/"))
  tab.click("Remove")
  expect toasts_in(tab) == ["That line has been removed in another tab. ×"]
  expect tab.is_visible("1–25 of 32")
}

test "held parts stay in the count, and each line says how many are held" {
  tab = open_tab("/")
  hold_set(tab, iwa_set, "品川 300 さ 12-34")
  expect shelved(tab, iwa_wheel) == ["5 with 4 held", "12 with 4 held"]
  expect shelved(tab, steel_wheel)[0] == "8 with 0 held"
  tab.click("Wheel stock")
  expect row_for(tab, "iwa 16×7.0J")[2] == "Held for another customer"
}

test "a count below what's held and a removal are refused, each naming its own line's plates" {
  tab = open_shelf("Wheel stock")
  behind_its_back(tab, other => {
    for plate in ["AB 12", "CD 34"] { hold_set(other, steel_set, plate) }
    hold_set(other, iwa_set, "EF 56")
  })

  enter(tab, "Count of {steel_wheel}", "7")
  expect tab.value("Count of {steel_wheel}") == "8"
  tab.click("Tire stock")
  remove_line(tab, midori_tire)
  expect toasts_in(tab) == [
    "Nothing was changed, because 12 of these are held for AB 12, CD 34, EF 56. ×",
    "Nothing was changed, because 8 of these are held for AB 12, CD 34. ×",
  ]
  expect shelved(tab, steel_wheel) == ["8 with 8 held", "12 with 12 held"]
}

test "a count's down arrow stops at what's held, and then names the plate" {
  count = "Count of {iwa_wheel}"
  tab = open_tab("/")
  hold_set(tab, iwa_set, "AB 12")
  wait(1m)
  tab.click("Wheel stock")
  tab.click("Step down: {count}")
  expect tab.value(count) == "4" and toasts_in(tab) == []
  tab.click("Step down: {count}")
  expect toasts_in(tab) == ["Nothing was changed, because 4 of these are held for AB 12. ×"]
  expect tab.value(count) == "4"
}
