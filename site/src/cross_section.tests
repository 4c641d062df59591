import test_tabs { BrowserTab, css, open_tab }
import ./steps { enter, extent_of, listed_prices, number_in, open_cheapest_finalist, open_sheet }

with test_tabs

fn ends_of(tab: BrowserTab, gap: Str, first: Str, second: Str) -> (Text, Text) {
  line = ".arrival {gap} line"
  (number_in(tab, line, first).to_fixed(1), number_in(tab, line, second).to_fixed(1))
}

// The Nagare arrives on 18×9.0J +25 wheels, which are 254 mm across their flanges, and 225/40R18
// tires, which are stretched to 235 mm and are 637.2 mm tall.
test "a wheel and its tire are drawn to scale, over the original" {
  tab = open_tab("/")
  expect extent_of(tab, ".arrival .fitted .rim") == (-152.0, 102.0, 245.6)
  expect extent_of(tab, ".arrival .fitted .tire") == (-142.5, 92.5, 318.6)
  expect extent_of(tab, ".arrival .original.over") == (-147.5, 57.5, 315.95)
  expect extent_of(tab, ".arrival .original .rim") == (-140.25, 50.25, 220.2)
}

test "each gap is marked from the wheel to the car, at the axle that's chosen" {
  tab = open_tab("/")
  expect tab.texts(css(".arrival .gap")) == ["28.0 mm outside", "14.0 mm", "19.4 mm"]
  expect ends_of(tab, ".to-fender", "x1", "x2") == ("102.0", "74.0")

  tab.click("Rear axle")
  expect tab.texts(css(".arrival .gap")) == ["31.0 mm outside", "20.0 mm", "17.4 mm"]
  expect ends_of(tab, ".to-fender", "x1", "x2") == ("102.0", "71.0")
  expect ends_of(tab, ".to-strut", "x1", "x2") == ("-152.0", "-172.0")
  expect ends_of(tab, ".to-arch", "y1", "y2") == ("-318.6", "-336.0")
  expect number_in(tab, ".arrival .plumb", "x1") == 71.0
  expect extent_of(tab, ".arrival .body").1 == 71.0
  expect number_in(tab, ".arrival .strut", "x") + number_in(tab, ".arrival .strut", "width")
    == -172.0
  expect number_in(tab, ".arrival .overhang", "width") == 31.0
}

test "a gap is red only while it breaks its limit" {
  tab = open_tab("/")
  enter(tab, "Gap to the strut", "14")
  expect tab.texts(css(".arrival .fails")) == ["28.0 mm outside"]
  enter(tab, "Gap to the strut", "15")
  expect tab.texts(css(".arrival .fails")) == ["28.0 mm outside", "14.0 mm"]
  enter(tab, "Gap to the arch", "20")
  expect tab.count(css(".arrival .fails")) == 3
}

test "a set that sticks out within the limit is drawn so, and isn't red" {
  tab = open_tab("/")
  enter(tab, "Past the fender", "4")
  open_sheet(tab, "Iwa Trail 17×7.5J +38 with Kamisori Sport 225/45R17 94")
  expect tab.texts(css(".job-sheet .to-fender")) == ["0.5 mm outside", "3.5 mm outside"]
  expect tab.count(css(".job-sheet .overhang")) == 2 and tab.count(css(".job-sheet .fails")) == 0
}

test "a set that's exactly at every limit is offered, and isn't red" {
  tab = open_tab("/")
  tab.click("Mame 660")
  enter(tab, "Past the fender", "-7")
  enter(tab, "Gap to the strut", "12")
  enter(tab, "Gap to the arch", "25")
  expect listed_prices(tab) == ["¥105,600"]
  open_cheapest_finalist(tab)
  expect tab.count(css(".job-sheet .gap")) == 6 and tab.count(css(".job-sheet .fails")) == 0
}
