import test_tabs { BrowserTab, css, open_tab }
import ./steps {
  behind_its_back, enter, fit_set, hold_set, iwa_set, listed_prices, open_cheapest_finalist,
  open_in_book, reset_the_limits, steel_set, toasts_in,
}

with test_tabs

const limit_fields: List<Text> = [
  "Past the fender", "Gap to the strut", "Gap to the arch", "Speedometer change", "Load reserve",
  "Budget for the set",
]

fn limits_shown(tab: BrowserTab) -> List<Text> { limit_fields.map(field => tab.value(field)) }

fn prices_with(field: Str, text: Str) -> List<Text> {
  tab = open_tab("/")
  tab.click("Nagare")
  enter(tab, field, text)
  prices = listed_prices(tab)
  reset_the_limits(tab)
  expect listed_prices(tab).size == 12
  prices
}

test "each limit narrows the list by its own measurement" {
  set_time_limit(120s)
  expect prices_with("Past the fender", "-9") == ["¥128,000", "¥169,600"]
  expect prices_with("Gap to the strut", "21") == ["¥86,400", "¥143,200", "¥165,200"]
  expect prices_with("Gap to the arch", "21") == ["¥211,200", "¥277,200", "¥303,600"]
  expect prices_with("Speedometer change", "0.4") == ["¥86,400", "¥128,000", "¥143,200", "¥180,800"]
  expect prices_with("Load reserve", "21") == ["¥180,800"]
  expect prices_with("Budget for the set", "128000") == ["¥86,400", "¥128,000"]
}

test "the form says that a fender limit above 0 is for the tire alone" {
  tab = open_tab("/")
  hint = tab.attribute("Past the fender", "aria-describedby") else panic("the field has no hint")
  expect tab.texts(css("#{hint}")) == [
    "A fender limit above 0 lets only the tire stand out. The rim must always be flush or inside.",
  ]
}

test "clearing the budget removes it" {
  tab = open_tab("/")
  enter(tab, "Budget for the set", "100000")
  expect listed_prices(tab) == ["¥86,400"]
  enter(tab, "Budget for the set", "")
  expect listed_prices(tab).size == 12
}

test "a limit that can't be used is turned down, and the field shows the one in force" {
  text = each("-1", "41", "2.5", "")
  tab = open_tab("/")
  enter(tab, "Gap to the strut", "21")
  enter(tab, "Gap to the strut", text)
  tab.focus("Search")
  expect tab.value("Gap to the strut") == "21"
  expect listed_prices(tab).size == 3
}

test "the limits are shared by every tab, and each tab keeps its own car" {
  (first, second) = (open_tab("/"), open_tab("/"))
  first.click("Mame 660")
  enter(first, "Budget for the set", "90000")
  enter(second, "Gap to the strut", "17")
  first.reload()
  expect listed_prices(first) == ["¥45,600", "¥70,800"]
  expect listed_prices(second) == ["¥86,400"]
}

test "a tab that missed stricter limits changes only the one that's entered there" {
  (at, text) = each((0, "-1"), (1, "6"), (2, "11"), (3, "2.5"), (4, "6"), (5, "250000"))
  var expected: List<Text> = ["-2", "7", "12", "2.0", "8", "200000"]
  tab = open_tab("/")
  behind_its_back(tab, other => {
    for i, field in limit_fields { enter(other, field, expected[i]) }
  })

  enter(tab, limit_fields[at], text)
  expected[at] = text
  expect limits_shown(tab) == expected
  tab.reload()
  expect limits_shown(tab) == expected
}

const limits_warning = "The saved limits couldn't be read, so these are the usual ones."

// The reserve is out of range, so the strict gap beside it can't be used either.
const damaged_limits = `{"min_inner_clearance":30,"load_reserve":60}`

const reset_first =
  "Nothing was changed, because the saved limits can't be read. Reset the limits to replace them. ×"

test "while the saved limits can't be read, they're kept and no set is fitted" {
  tab = open_tab("/")
  tab.store(:local, "limits", damaged_limits, is_heard: each(true, false))
  if each(true, false) {
    enter(tab, "Budget for the set", "200000")
  } else {
    fit_set(tab, steel_set)
  }

  expect toasts_in(tab) == [reset_first]
  expect tab.is_visible(limits_warning) and tab.value("Budget for the set") == ""
  expect tab.stored(:local, "limits") == damaged_limits and tab.stored(:local, "stock") is none
}

test "resetting replaces limits that can't be read, and work goes on" {
  tab = open_tab("/")
  tab.store(:local, "limits", damaged_limits)
  reset_the_limits(tab)
  tab.reload()
  expect not tab.is_visible(limits_warning) and tab.is_disabled("Reset limits")
  expect tab.stored(:local, "limits.unread") == damaged_limits
  enter(tab, "Budget for the set", "100000")
  expect listed_prices(tab) == ["¥86,400"]
  open_cheapest_finalist(tab)
  tab.click("Fit this set")
  expect tab.is_visible("Undo")
}

test "no set is fitted by limits that couldn't be saved, which may hide stricter ones" {
  (tab, other) = (open_tab("/"), open_tab("/"))
  tab.set_storage_full(true)
  enter(tab, "Budget for the set", "100000")
  tab.set_storage_full(false)
  enter(other, "Gap to the strut", "24")
  expect listed_prices(tab) == ["¥86,400"]
  fit_set(tab, steel_set)
  expect tab.stored(:local, "stock") is none
}

test "the garage's limits are reset only once that's confirmed" {
  tab = open_tab("/")
  enter(tab, "Gap to the strut", "21")
  tab.click("Reset limits")
  expect tab.value("Gap to the strut") == "21"
  tab.click("Cancel")
  tab.reload()
  expect tab.value("Gap to the strut") == "21"
}

test "no set is held by limits that can't be read, or that couldn't be saved" {
  tab = open_tab("/")
  if each(true, false) {
    tab.store(:local, "limits", damaged_limits, is_heard: false)
  } else {
    tab.set_storage_full(true)
    enter(tab, "Budget for the set", "100000")
    tab.set_storage_full(false)
  }

  hold_set(tab, steel_set, "AB 12")
  expect tab.stored(:local, "stock") is none
}

test "a limit is stepped by its arrows or its keys, from what's typed, and stops at its ends" {
  tab = open_tab("/")
  for field in limit_fields[..5] {
    tab.click("Step up: {field}")
    for _ in 0..3 { tab.press_in(field, "down") }
  }

  expect limits_shown(tab) == ["-2", "3", "8", "2.8", "3", ""]
  for (field, text) in [
    ("Past the fender", "−9"), ("Gap to the strut", "2"), ("Load reserve", "50"),
  ] {
    tab.type(field, text)
    tab.press("up")
  }

  expect limits_shown(tab) == ["-8", "3", "8", "2.8", "50", ""]
  tab.type("Gap to the arch", "20")
  tab.click("Step down: Gap to the arch")
  tab.reload()
  expect limits_shown(tab) == ["-8", "3", "19", "2.8", "50", ""]
}

test "a limit that's refused says what was entered, and what it takes" {
  tab = open_tab("/")
  enter(tab, "Past the fender", "2 mm inside")
  expect toasts_in(tab)
    == ["Past the fender wasn't changed to “2 mm inside”. Enter a whole number from −20 to 10. ×"]
  expect tab.value("Past the fender") == "0" and tab.stored(:local, "limits") is none
}

test "each way to take a set says why the limits can't be used, and a Finder's sheet closes" {
  set_time_limit(120s)
  tab = open_tab("/")
  hold_set(tab, iwa_set, "AB 12")
  test_tabs.wait(1m)
  is_damaged = each(true, false)
  if is_damaged {
    tab.store(:local, "limits", damaged_limits, is_heard: false)
  } else {
    tab.set_storage_full(true)
    enter(tab, "Budget for the set", "100000")
    tab.set_storage_full(false)
  }

  before = tab.stored(:local, "stock")
  way = each("hold", "fit", "fit the held job")
  match way {
    "hold" => hold_set(tab, steel_set, "CD 34")
    "fit" => fit_set(tab, steel_set, plate: "CD 34")
    else => {
      open_in_book(tab, 1)
      tab.click("Fit this set")
    }
  }

  unsaved =
    "No set was taken, because the limits couldn't be saved. Reload the page, and check them. ×"
  expect toasts_in(tab) == [if is_damaged { reset_first } else { unsaved }]
  expect tab.is_visible(css(".job-sheet")) == (way == "fit the held job")
  expect tab.stored(:local, "stock") == before
}
