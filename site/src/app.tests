import test_tabs { css, open_tab }
import ./steps {
  enter, iwa_set, iwa_wheel, jobs_in, listed_prices, open_cheapest_finalist, open_in_book, shelved,
}

with test_tabs

test "the page opens on the Nagare's sets, cheapest first" {
  tab = open_tab("/")
  expect tab.texts(css(".offers h2")) == ["12 sets fit the Nagare"]
  expect tab.texts(css(".offers tbody tr:nth-child(7) td:not(:last-child)")) == [
    "17×7.5J +38 Iwa Trail",
    "205/50R17 93 Shizuka Tour",
    "¥189,200",
    "636.8 mm",
    "+0.8%",
    "1.0 mm inside",
    "20.0 mm",
    "17.6 mm",
    "650 kg",
  ]
}

test "choosing another car lists its own sets" {
  tab = open_tab("/")
  tab.click("Mame 660")
  expect tab.texts(css(".offers h2")) == ["11 sets fit the Mame 660"]
  expect tab.attribute("Mame 660", "aria-pressed") == "true"
  expect tab.texts(css(".offers tbody tr:nth-child(2) td:not(:last-child)")) == [
    "14×4.5J +45 Hagane Steel",
    "165/60R14 75 Shizuka Tour",
    "¥54,800",
    "553.6 mm",
    "−0.7%",
    "7.0 mm inside",
    "12.0 mm",
    "21.2 mm",
    "387 kg",
  ]
}

test "the search finds sets by a brand or a size" {
  tab = open_tab("/")
  tab.type("Search", "raijin 215/40")
  expect tab.texts(css(".offers .part")) == ["18×8.0J +45 Raijin RS", "215/40R18 89 Kamisori Sport"]
}

test "no screen is wider than a phone or a tablet" {
  set_time_limit(120s)
  tab = open_tab("/")
  for width in [360, 800] {
    tab.resize(width, 800)
    for screen in ["Wheel stock", "Tire stock", "Finder"] {
      tab.click(screen)
      expect not tab.overflows_horizontally(css("html"))
    }

    open_cheapest_finalist(tab)
    expect not tab.overflows_horizontally(css(".job-sheet"))
    tab.press("escape")
  }
}

test "a search for one car doesn't hide the next car's sets" {
  tab = open_tab("/")
  tab.type("Search", "raijin")
  expect listed_prices(tab) == ["¥294,800", "¥303,600"]
  tab.click("Mame 660")
  expect listed_prices(tab).size == 11
}

test "a measurement sorts by its value, and not by its words" {
  tab = open_tab("/")
  tab.click("To strut")
  expect tab.texts(css(".offers td:nth-child(7)"))[..4] == ["6.7 mm", "6.7 mm", "8.0 mm", "11.0 mm"]
}

test "the page says so when what was saved can't be used" {
  tab = open_tab("/")
  tab.store(:local, "stock", "not a stock")
  tab.store(:local, "limits", `{"max_projection": 50}`)
  tab.reload()
  expect tab.texts(css(".alert")) == [
    "The saved stock couldn't be read, so this is the sample stock.",
    "The saved limits couldn't be read, so these are the usual ones.",
  ]
  expect listed_prices(tab).size == 12
}

test "random use never breaks the page, or draws a finalist that fails" {
  set_time_limit(120s)
  tab = open_tab("/")
  always(
    () => tab.count(css(".finalist-card .fails, .job-sheet:not(:has(.failures)) .fails")) == 0,
    () => tab.run_random_steps(150),
  )
}

test "the load rating is the wheel's when that's the weaker part" {
  // The wheel carries 600 kg, and the tire 615 kg.
  tab = open_tab("/")
  tab.click("Hayate GT")
  expect tab.texts(css(".offers td:nth-child(9)")).first() == "600 kg"
  expect tab.texts(css(".finalist-card dd"))[2] == "600 kg"
  open_cheapest_finalist(tab)
  expect tab.is_visible("600 kg, and 473 kg is required")
}

test "the list can be narrowed to one rim size" {
  tab = open_tab("/")
  tab.click("Filter by Rim size")
  tab.click(css("label", text: "17 inch 4"))
  expect listed_prices(tab) == ["¥165,200", "¥169,600", "¥180,800", "¥189,200"]
}

test "the search finds a wheel's size as it's typed on a keyboard" {
  tab = open_tab("/")
  tab.type("Search", "17x7.5")
  expect listed_prices(tab) == ["¥189,200"]
}

test "a rim that sticks out isn't offered, though the fender limit would allow a tire that far" {
  // This wheel's rim is 5.3 mm outside the front fender.
  tab = open_tab("/")
  tab.click("Hayate GT")
  enter(tab, "Past the fender", "10")
  expect not tab.texts(css(".offers .part")).has("17×8.0J +35 Raijin RS")
  expect tab.texts(css(".offers h2")) == ["12 sets fit the Hayate GT"]
}

// These were saved by an earlier release, from the sample stock with six of the Iwa wheel.
const earlier_stock: Str = embed "earlier_stock.json"
const earlier_limits = `{"max_projection":0,"min_inner_clearance":5,"min_arch_clearance":10,"max_speed_change":3.0,"load_reserve":5,"budget":900000}`
const earlier_bay = `{"model":"kujira","pins":[{"wheel":30,"tire":27}]}`

test "a tab that's reloaded from an earlier release keeps its stock, limits, car and pin" {
  tab = open_tab("/")
  tab.store(:local, "stock", earlier_stock)
  tab.store(:local, "limits", earlier_limits)
  tab.store(:session, "job", earlier_bay)
  tab.reload()
  expect tab.count(css(".alert")) == 0 and tab.value("Budget for the set") == "900000"
  expect tab.texts(css(".offers h2")) == ["8 sets fit the Kujira"]
  expect tab.texts(css(".price b")) == ["¥95,200", "¥196,000", "¥277,200"]
  expect tab.texts(css("article h3")).last() == "Your pick"
  tab.click("Wheel stock")
  expect tab.value("Count of {iwa_wheel}") == "6"
}

// This is the example in README.md.
test "a set goes from the sample stock, through a hold, to a fitted job" {
  tab = open_tab("/")
  enter(tab, "Budget for the set", "150000")
  expect listed_prices(tab) == ["¥86,400", "¥128,000", "¥143,200"]
  expect tab.texts(css(".price b")) == listed_prices(tab)
  tab.click("Job sheet for finalist {iwa_set}")
  expect tab.texts(css(".job-sheet td"))[..3] == ["Projection", "4.0 mm inside", "1.0 mm inside"]
  tab.type("Plate", "品川 300 あ 12-34")
  tab.click("Hold this set")
  expect tab.is_visible("Job 1 is held for 品川 300 あ 12-34, at ¥143,200.")
  expect listed_prices(tab) == ["¥86,400", "¥128,000"]
  open_in_book(tab, 1)
  tab.click("Fit this set")
  expect tab.is_visible("Job 1 is fitted. Four wheels and four tires were taken from stock.")
  expect tab.is_visible("Undo")
  tab.click("Close")
  expect jobs_in(tab) == ["1 品川 300 あ 12-34 ¥143,200 Fitted"]
  expect shelved(tab, iwa_wheel) == ["1 with 0 held", "8 with 0 held"]
}
