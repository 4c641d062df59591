import test_tabs { BrowserTab, css, open_tab }
import ./steps { enter, extent_of, listed_prices, reset_the_limits }

with test_tabs

const raijin = "Pin Raijin RS 18×8.0J +45 with Shizuka Tour 225/40R18 92"

fn prices(tab: BrowserTab) -> List<Text> { tab.texts(css(".price b")) }

test "the page opens on the wheels that failed, and three that would pass" {
  tab = open_tab("/")
  expect tab.texts(css("article h3"))
    == ["As it arrived", "Lowest price", "Closest to flush", "Largest rim"]
  expect tab.has_text(css(".verdict"), "31.0 mm outside the bodywork")
  expect tab.is_visible("Original wheel: 16×6.5J +45, 205/55R16 91")
  expect prices(tab) == ["¥86,400", "¥143,200", "¥211,200"]
  expect tab.texts(css(".offers .finalist")) == prices(tab)
}

test "a finalist's figures and drawing are its own" {
  tab = open_tab("/")
  card = "article:nth-of-type(4)"
  expect tab.texts(css("{card} .part")) == ["18×7.0J +42 Kaze Five", "215/40R18 89 Kamisori Sport"]
  expect tab.texts(css("{card} dd")) == ["629.2 mm", "−0.5%", "580 kg"]
  expect tab.texts(css("{card} .gap")) == ["11.0 mm inside", "19.0 mm", "23.4 mm"]
  expect extent_of(tab, "{card} .fitted .tire") == (-147.0, 63.0, 314.6)
  expect extent_of(tab, "{card} .original.over") == (-147.5, 57.5, 315.95)

  tab.click("Rear axle")
  expect tab.texts(css("{card} .gap")) == ["8.0 mm inside", "25.0 mm", "21.4 mm"]
  expect tab.count(css(".finalist-card .fails, .finalist-card .overhang")) == 0
}

test "a pinned set is a finalist until it's unpinned, even after a reload" {
  tab = open_tab("/")
  tab.click(raijin)
  tab.click("Nagare")
  tab.reload()
  expect prices(tab) == ["¥86,400", "¥143,200", "¥294,800"]
  expect tab.texts(css("article h3")).last() == "Your pick"
  tab.click(raijin)
  expect prices(tab) == ["¥86,400", "¥143,200", "¥211,200"]
}

test "a fourth pin replaces the first" {
  tab = open_tab("/")
  for row in [12, 2, 5, 4] { tab.click(css(".offers tbody tr:nth-child({row}) .pin")) }
  expect prices(tab) == ["¥128,000", "¥165,200", "¥169,600"]
}

fn toggle(tab: BrowserTab, price: Str) {
  row = listed_prices(tab).find(price) else panic("no set costs {price}")
  tab.click(css(".offers tbody tr:nth-child({row + 1}) .pin"))
}

fn picks(tab: BrowserTab) -> List<Text> {
  headings = tab.texts(css(".finalist-card h3"))
  var picked = List<Text>()
  for at, price in prices(tab) {
    if headings[at] == "Your pick" { picked.push(price) }
  }

  picked
}

test "unpinning a set leaves the other pins, and the oldest of them is still the first to go" {
  tab = open_tab("/")
  for price in ["¥128,000", "¥143,200", "¥165,200", "¥143,200"] { toggle(tab, price) }
  expect picks(tab) == ["¥128,000", "¥165,200"]
  for price in ["¥169,600", "¥180,800"] { toggle(tab, price) }
  expect picks(tab) == ["¥165,200", "¥169,600", "¥180,800"]
}

test "a pinned set isn't drawn while it breaks a limit" {
  tab = open_tab("/")
  tab.click(raijin)
  enter(tab, "Gap to the strut", "7")
  expect prices(tab) == ["¥86,400", "¥143,200", "¥211,200"]
  reset_the_limits(tab)
  expect prices(tab).last() == "¥294,800"
}

test "the next car starts with no pins" {
  tab = open_tab("/")
  tab.click(raijin)
  tab.click("Kujira")
  tab.click("Nagare")
  expect tab.attribute(raijin, "aria-pressed") == "false"
}
