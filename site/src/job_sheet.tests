import test_tabs { css, open_tab }
import ./steps {
  behind_its_back, enter, fill, fit_set, hold_set, iwa_set, jobs_in, listed_prices,
  open_cheapest_finalist, open_in_book, open_in_zone, open_sheet, remove_line, sakura_set,
  sakura_wheel, start_wheel, steel_set,
}

with test_tabs

const kaze_set = "Kaze Five 17×7.0J +40 with Shizuka Tour 205/50R17 93"

test "the sheet has both axles, the measurements, and the bill" {
  tab = open_tab("/")
  enter(tab, "Past the fender", "-2")
  open_sheet(tab, kaze_set)
  expect tab.texts(css(".job-sheet .gap"))
    == ["9.0 mm inside", "21.0 mm", "19.6 mm", "6.0 mm inside", "27.0 mm", "17.6 mm"]
  expect tab.texts(css(".job-sheet tbody td")) == [
    "Projection", "9.0 mm inside", "6.0 mm inside", "2.0 mm inside",
    "Rim", "12.4 mm inside", "9.4 mm inside", "2.0 mm inside",
    "To strut", "21.0 mm", "27.0 mm", "5.0 mm",
    "To arch", "19.6 mm", "17.6 mm", "10.0 mm",
  ]
  expect tab.texts(css(".job-sheet dd")) == [
    "5×114.3",
    "73.1 mm, with rings for the 60.1 mm hub",
    "650 kg, and 567 kg is required",
    "636.8 mm, and the original is 631.9 mm",
    "+0.8%, so 40 km/h on the dial is 40.3 km/h",
  ]
  expect tab.texts(css(".bill li")) == [
    "Kaze Five 17×7.0J +40 4 × ¥21,500 ¥86,000",
    "Shizuka Tour 205/50R17 93 4 × ¥19,800 ¥79,200",
    "Full set, including tax ¥165,200",
  ]

  tab.press("escape")
  expect tab.count(css(".job-sheet")) == 0
}

test "the rim's limit is flush while the tire may stand out" {
  tab = open_tab("/")
  enter(tab, "Past the fender", "5")
  expect listed_prices(tab).size == 13
  open_sheet(tab, "Iwa Trail 17×7.5J +38 with Kamisori Sport 225/45R17 94")
  expect tab.texts(css(".job-sheet tbody td"))[..8] == [
    "Projection", "0.5 mm outside", "3.5 mm outside", "5.0 mm outside",
    "Rim", "4.0 mm inside", "1.0 mm inside", "flush",
  ]
}

test "a fender limit below 0 is the rim's limit too" {
  tab = open_tab("/")
  enter(tab, "Past the fender", "-2")
  expect listed_prices(tab).size == 7
  open_sheet(tab, steel_set)
  expect tab.texts(css(".job-sheet .total")) == ["Full set, including tax ¥86,400"]
  expect tab.texts(css(".job-sheet tbody td"))[4..8]
    == ["Rim", "18.7 mm inside", "15.7 mm inside", "2.0 mm inside"]
}

test "a finalist opens its own sheet, and a bore that matches the hub needs no rings" {
  tab = open_tab("/")
  tab.click("Kujira")
  open_cheapest_finalist(tab)
  expect tab.texts(css(".job-sheet .total")) == ["Full set, including tax ¥95,200"]
  expect tab.texts(css(".job-sheet dd"))[1] == "64.1 mm"
}

test "an open sheet is withdrawn when another tab's limits rule its set out" {
  (tab, other) = (open_tab("/"), open_tab("/"))
  open_sheet(tab, kaze_set)
  enter(other, "Gap to the arch", "18")
  expect tab.has_text(css(".job-sheet"), "no longer on offer")
  expect tab.count(css(".bill")) == 0
}

test "a printed sheet has the bill, without the buttons or the page behind it" {
  tab = open_tab("/")
  open_sheet(tab, kaze_set)
  expect tab.is_visible("Fit this set") and tab.is_visible(css(".offers"))
  tab.set_printing(true)
  expect tab.is_visible(css(".bill"))
  expect not tab.is_visible("Fit this set") and not tab.is_visible(css(".offers"))
}

test "the screen and the paper each have their own caption, and the same gaps" {
  tab = open_tab("/")
  open_sheet(tab, kaze_set)
  gaps = tab.texts(css(".job-sheet .gap text"))
  expect gaps.size == 6
  expect tab.texts(css(".job-sheet footer small"))
    == ["Drawn to scale. The original wheel is in blue, and the fender line is dotted."]

  tab.set_printing(true)
  expect tab.texts(css(".job-sheet .gap text")) == gaps
  expect tab.texts(css(".job-sheet footer small")) == [
    "Drawn to scale. The new wheel is solid and shaded, the original is dashed, and the fender line is dotted.",
  ]
}

test "each set's sheet is its own, though other sets share its wheel or its tire" {
  tab = open_tab("/")
  (parts, prices) = (tab.texts(css(".offers .part > b")), listed_prices(tab))
  expect prices.size == 12
  for row, price in prices {
    tab.click(css(".offers tbody tr:nth-child({row + 1}) .actions > :last-child"))
    bill = tab.texts(css(".bill li"))
    expect bill[0].contains(parts[2 * row]) and bill[1].contains(parts[2 * row + 1])
    expect bill[2] == "Full set, including tax {price}"
    tab.press("escape")
  }
}

test "the required load on the sheet includes the reserve that was entered" {
  tab = open_tab("/")
  enter(tab, "Load reserve", "20")
  open_sheet(tab, kaze_set)
  expect tab.is_visible("650 kg, and 648 kg is required")
}

test "a sheet that's made from the sample stock says so on paper" {
  tab = open_tab("/")
  tab.store(:local, "stock", "not a stock")
  open_sheet(tab, kaze_set)
  tab.set_printing(true)
  expect tab.is_visible("The saved stock couldn't be read, so this is the sample stock.")
}

test "a sheet has every warning that the page has, on the screen and on paper" {
  unreadable = each<List<Text>>([], ["stock"], ["limits"], ["stock", "limits"])
  tab = open_tab("/")
  for key in unreadable { tab.store(:local, key, "damaged") }
  warnings = tab.texts(css("main .alert"))
  expect warnings.size == unreadable.size
  open_sheet(tab, kaze_set)
  for is_printing in [false, true] {
    tab.set_printing(is_printing)
    expect tab.texts(css(".job-sheet .alert")) == warnings
  }
}

test "a tab that missed the last set going doesn't print its sheet" {
  tab = open_tab("/")
  open_sheet(tab, kaze_set)
  behind_its_back(tab, other => fit_set(other, kaze_set))
  tab.set_printing(true)
  expect tab.count(css(".bill")) == 0 and tab.has_text(css(".job-sheet"), "no longer on offer")
}

// The width of A4 paper, inside Chromium's usual margins.
const a4_width = 718

test "the printed clearances don't cover the measurements beside them" {
  tab = open_tab("/")
  enter(tab, "Past the fender", "-2")
  open_sheet(tab, kaze_set)
  tab.resize(a4_width, 1000)
  tab.set_printing(true)
  expect not tab.bounding_box(css(".job-sheet table"))
    .overlaps(tab.bounding_box(css(".job-sheet dl")))
}

test "with the longest name and figures, nothing on a sheet spills out of its place" {
  set_time_limit(120s)
  tab = open_tab("/")
  enter(tab, "Past the fender", "-10")
  start_wheel(tab)
  fill(tab, [("name", "W".repeat(40))])
  tab.click("Add to stock")
  tab.click("Finder")
  open_cheapest_finalist(tab)
  expect tab.has_text(css(".bill"), "WWW")
  for (width, is_printing) in [(360, false), (740, false), (1280, false), (a4_width, true)] {
    tab.resize(width, 1000)
    tab.set_printing(is_printing)
    expect not tab.overflows_horizontally(css(".job-sheet, .halves > :has(table), .bill"))
    (table, facts) =
      (tab.bounding_box(css(".job-sheet table")), tab.bounding_box(css(".job-sheet dl")))
    expect not table.overlaps(facts)
  }
}

test "the plate's field takes 20 characters, starts blank on each sheet, and isn't printed" {
  tab = open_tab("/")
  open_sheet(tab, kaze_set)
  tab.type("Plate", "W".repeat(20))
  expect tab.value("Plate") == "W".repeat(20)
  tab.press("escape")
  open_sheet(tab, kaze_set)
  expect tab.is_visible("Plate") and tab.value("Plate") == ""
  tab.set_printing(true)
  expect not tab.is_visible("Plate")
}

test "a hold needs a plate that has no other, and a second hold takes the last steel set" {
  tab = open_tab("/")
  hold_set(tab, steel_set, "   ")
  expect tab.texts(css(".job-sheet .alert")) == ["Enter the car's plate to hold this set."]
  expect tab.is_focused("Plate")
  tab.type("Plate", "AB 12")
  tab.click("Hold this set")
  expect listed_prices(tab).size == 12 and tab.count(css(".job-sheet")) == 0

  open_sheet(tab, steel_set)
  for (plate, button) in [("ａｂ１２", "Hold this set"), ("ab12", "Fit this set")] {
    tab.type("Plate", plate)
    expect tab.count(css(".job-sheet .alert")) == 0
    tab.click(button)
    expect tab.texts(css(".job-sheet .alert"))
      == ["That plate already has a set held, as job 1. Fit or release it under Jobs."]
  }

  tab.type("Plate", "CD 34")
  tab.click("Hold this set")
  expect jobs_in(tab) == ["2 CD 34 ¥86,400 Held", "1 AB 12 ¥86,400 Held"]
  expect listed_prices(tab).size == 11
  enter(tab, "Budget for the set", "100000")
  expect tab.texts(css(".nothing-fits li")) == ["Held for another customer 1", "Over budget 11"]
}

test "a Held job's sheet has the current limits, and names each check that fails, on paper too" {
  (tab, other) = (open_in_zone("Asia/Tokyo"), open_tab("/"))
  hold_set(tab, iwa_set, "AB 12")
  open_in_book(tab, 1)
  enter(other, "Budget for the set", "1")
  expect tab.count(css(".job-sheet .alert")) == 0
  enter(other, "Past the fender", "-2")
  enter(other, "Load reserve", "20")
  for is_printing in [false, true] {
    tab.set_printing(is_printing)
    expect tab.texts(css(".heading dd")) == ["1", "2027-03-01", "AB 12", "Held", "±3.0%", "20%"]
    expect tab.texts(css(".job-sheet .alert")) == [
      "This set can't be fitted within the current limits. Load rating too low. Too far out at the fender.",
    ]
    expect tab.texts(css(".job-sheet tbody td"))[..4]
      == ["Projection", "4.0 mm inside", "1.0 mm inside", "2.0 mm inside"]
  }

  tab.store(:local, "limits", "damaged")
  expect tab.texts(css(".job-sheet .alert"))
    == ["The saved limits couldn't be read, so these are the usual ones."]
}

test "a Fitted job's sheet stays as it was, whatever is changed or removed later" {
  tab = open_in_zone("Asia/Tokyo")
  fit_set(tab, sakura_set)
  enter(tab, "Gap to the strut", "20")
  tab.click("Wheel stock")
  remove_line(tab, sakura_wheel)
  tab.click("Kujira")
  tab.reload()
  open_in_book(tab, 1)
  expect tab.texts(css(".job-sheet h2")) == ["Job sheet: Nagare"]
  expect tab.texts(css(".job-sheet .total")) == ["Full set, including tax ¥128,000"]
  expect tab.texts(css(".job-sheet tbody td"))[8..12]
    == ["To strut", "15.5 mm", "21.5 mm", "5.0 mm"]
  expect tab.count(css(".job-sheet :is(.fails, .alert)")) == 0

  tab.store(:local, "limits", "damaged")
  tab.set_printing(true)
  expect tab.texts(css(".heading dd")) == ["1", "2027-03-01", "—", "Fitted", "±3.0%", "5%"]
  expect tab.count(css(".job-sheet .alert")) == 0 and not tab.is_visible(css(".jobs"))
}

test "a job's sheet is withdrawn if its book is lost, though a new one has the same job 1" {
  (tab, other) = (open_tab("/"), open_tab("/"))
  hold_set(tab, iwa_set, "AB 12")
  open_in_book(tab, 1)
  other.store(:local, "stock", none)
  test_tabs.wait(1s)
  hold_set(other, iwa_set, "AB 12")
  expect tab.has_text(css(".job-sheet"), "its book has been lost") and tab.count(css(".bill")) == 0
}
