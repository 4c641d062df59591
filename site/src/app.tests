import test_tabs { css, open_tab }

with test_tabs

test "the page opens on the Nagare's sets, cheapest first" {
  tab = open_tab("/")
  expect tab.texts(css(".offers h2")) == ["12 sets fit the Nagare"]
  expect tab.texts(css(".offers tbody tr:nth-child(7) td:not(:last-child)")) == [
    "17×7.5J +38 Iwa Trail",
    "205/50R17 93 Shizuka Tour",
    "¥189,200",
    "636.8 mm",
    "+0.8%",
    "1.0 mm inside",
    "20.0 mm",
    "17.6 mm",
    "650 kg",
  ]
}

test "choosing another car lists its own sets" {
  tab = open_tab("/")
  tab.click("Mame 660")
  expect tab.texts(css(".offers h2")) == ["11 sets fit the Mame 660"]
  expect tab.attribute("Mame 660", "aria-pressed") == "true"
  expect tab.texts(css(".offers tbody tr:nth-child(2) td:not(:last-child)")) == [
    "14×4.5J +45 Hagane Steel",
    "165/60R14 75 Shizuka Tour",
    "¥54,800",
    "553.6 mm",
    "−0.7%",
    "7.0 mm inside",
    "12.0 mm",
    "21.2 mm",
    "387 kg",
  ]
}

test "the search finds sets by a brand or a size" {
  tab = open_tab("/")
  tab.type("Search", "raijin 215/40")
  expect tab.texts(css(".offers .part")) == ["18×8.0J +45 Raijin RS", "215/40R18 89 Kamisori Sport"]
}

test "no screen is wider than a phone or a tablet" {
  set_time_limit(120s)
  tab = open_tab("/")
  for width in [360, 800] {
    tab.resize(width, 800)
    for screen in ["Wheel stock", "Tire stock", "Finder"] {
      tab.click(screen)
      expect not tab.overflows_horizontally(css("html"))
    }

    tab.click(css("article:nth-of-type(2) footer button"))
    expect not tab.overflows_horizontally(css(".job-sheet"))
    tab.press("escape")
  }
}
