// However a list is sorted or searched, changing a row moves none.
import test_tabs { BrowserTab, css, open_tab, wait }
import ./steps { click_each, enter, hold_set, iwa_set, start_wheel, steel_set }

with test_tabs

const lines = ".stock .part"
const jobs = ".jobs td > b"

// The rows in a tab that has only just been opened.
fn fresh_order(rows: Str, presses: [Str]) -> List<Text> {
  tab = open_tab("/")
  click_each(tab, presses)
  order = tab.texts(css(rows))
  tab.close()
  order
}

fn enter_in_row(tab: BrowserTab, row: Int, field: Str, text: Str) {
  enter(tab, css(".stock tbody tr:nth-child({row}) [aria-label^={field}]"), text)
}

test "no change to a line moves a row, here or in another tab, until a heading is pressed" {
  set_time_limit(120s)
  heading = each<Str>("For the Nagare", "In stock", "Held", "Yen each")
  (tab, other) = (open_tab("/"), open_tab("/"))
  click_each(tab, ["Wheel stock", heading, heading])
  before = tab.texts(css(lines))
  hold_set(other, iwa_set, "AB 12")
  enter_in_row(tab, 1, "Count", "0")
  enter_in_row(tab, 2, "Price", "1")
  expect tab.texts(css(lines)) == before

  for _ in 0..3 { tab.click(heading) }
  after = tab.texts(css(lines))
  expect after != before and after == fresh_order(lines, ["Wheel stock", heading, heading])
}

test "a new line takes its place in the order, and then stays there" {
  tab = open_tab("/")
  click_each(tab, ["Wheel stock", "Yen each"])
  start_wheel(tab)
  tab.click("Add to stock")
  expect tab.texts(css(lines))[0] == "16×7.0J +44 Hoshi Star"
  enter_in_row(tab, 1, "Price", "99000")
  expect tab.texts(css(lines))[0] == "16×7.0J +44 Hoshi Star"
}

test "a line that no longer matches the search stays, up to date, until the next search" {
  tab = open_tab("/")
  tab.click("Tire stock")
  tab.type("Search", "205/55R16 sets")
  enter_in_row(tab, 1, "Count", "3")
  expect tab.texts(css(".stock .outcome")) == ["Fewer than four in stock"]
  tab.type("Search", "205/55R16 fewer")
  expect tab.texts(css(lines)) == ["205/55R16 91 Midori Eco"]
}

test "the lines are sorted afresh for another car" {
  tab = open_tab("/")
  click_each(tab, ["Wheel stock", "For the Nagare", "For the Nagare", "Mame 660"])
  expect tab.texts(css(lines))
    == fresh_order(lines, ["Mame 660", "Wheel stock", "For the Mame 660", "For the Mame 660"])
}

test "no change of state moves a job, until a heading is pressed" {
  set_time_limit(120s)
  heading = each<Str>("Date", "State")
  tab = open_tab("/")
  for plate in ["AB 12", "CD 34"] { hold_set(tab, steel_set, plate) }
  click_each(tab, ["Jobs", heading])
  wait(24h)
  changes: List<(List<Text>, Text)> = [
    (["Open job 1", "Fit this set", "Close"], "Fitted Held"),
    (["Undo"], "Held Held"),
    (["Open job 2", "Release this set", "Release"], "Held Released"),
    (["Open job 1", "Release this set", "Release"], "Released Released"),
    (["Hold again, job 2"], "Released Held"),
  ]

  for (presses, states) in changes {
    for label in presses { tab.click(label) }
    expect tab.texts(css(jobs)) == ["1", "2"] and tab.texts(css(".jobs .badge")).join(" ") == states
  }

  for _ in 0..3 { tab.click(heading) }
  expect tab.texts(css(jobs)) == fresh_order(jobs, ["Jobs", heading])
}
