import test_tabs { open_tab }
import ./steps { enter, steel_wheel, toasts_in }

with test_tabs

test "the up and down keys stop at each end of a field, with no message" {
  set_time_limit(120s)
  (screen, field, low, high) = each<(Text, Text, Text, Text)>(
    ("Finder", "Past the fender", "-20", "10"),
    ("Finder", "Gap to the strut", "0", "40"),
    ("Finder", "Gap to the arch", "0", "40"),
    ("Finder", "Speedometer change", "0.0", "10.0"),
    ("Finder", "Load reserve", "0", "50"),
    ("Wheel stock", "Count of {steel_wheel}", "0", "999"),
  )
  tab = open_tab("/")
  tab.click(screen)
  for (end, key) in [(low, "down"), (high, "up")] {
    enter(tab, field, end)
    tab.press_in(field, key)
    expect tab.value(field) == end and toasts_in(tab) == []
  }
}

test "an entry that's past the end is refused, and the message gives the range" {
  tab = open_tab("/")
  enter(tab, "Speedometer change", "10.1")
  expect tab.value("Speedometer change") == "3.0"
  expect toasts_in(tab) == [
    "Speedometer change wasn't changed to “10.1”. Enter a number from 0.0 to 10.0, in tenths. ×",
  ]
}
