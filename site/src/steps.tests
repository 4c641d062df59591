// Steps and questions that the page tests share.
import test_tabs { BrowserTab, css, open_blank_tab, open_tab }

pub fn open_in_zone(zone: Str) -> BrowserTab {
  tab = open_blank_tab()
  tab.set_time_zone(zone)
  tab.visit("/")
  tab
}

pub fn enter(tab: BrowserTab, field: Str, text: Str) {
  tab.type(field, text)
  tab.press("enter")
}

pub fn reset_the_limits(tab: BrowserTab) {
  tab.click("Reset limits")
  tab.click("Reset")
}

pub fn fill(tab: BrowserTab, entries: [(Str, Str)]) {
  for (name, text) in entries { tab.type(css("dialog [name={name}]"), text) }
}

pub fn start_wheel(tab: BrowserTab) {
  tab.click("Wheel stock")
  tab.click("Add a wheel")
  fill(tab, [("name", " Hoshi Star "), ("diameter", "16"), ("width", "7"), ("offset", "44")])
  fill(tab, [("bolts", "five_114"), ("bore", "60.1"), ("max_load", "600"), ("price", "5000")])
}

pub fn start_tire(tab: BrowserTab) {
  tab.click("Tire stock")
  tab.click("Add a tire")
  fill(tab, [("name", "Yuki"), ("width", "195"), ("aspect", "60"), ("rim_diameter", "16")])
  fill(tab, [
    ("load_index", "89"), ("narrowest_rim", "5.5"), ("widest_rim", "7"), ("price", "4000"),
  ])
}

// Makes changes to what's saved that the tab doesn't hear of, as if it had been frozen meanwhile.
// Every tab of one browser would hear, so they're made in another browser and copied over.
pub fn behind_its_back(tab: BrowserTab, steps: fn(BrowserTab)) {
  other = open_tab("/", browser: "other")
  for key in ["stock", "limits"] { other.store(:local, key, tab.stored(:local, key)) }
  steps(other)
  for key in ["stock", "limits"] {
    tab.store(:local, key, other.stored(:local, key), is_heard: false)
  }

  other.close()
}

// There are 5 of the Iwa wheel, 8 of the steel one and 12 of their tire.
pub const iwa_wheel = "Iwa Trail 16×7.0J +35"
pub const steel_wheel = "Hagane Steel 16×6.5J +40"
pub const midori_tire = "Midori Eco 205/55R16 91"
pub const iwa_set = "{iwa_wheel} with {midori_tire}"
pub const steel_set = "{steel_wheel} with {midori_tire}"

pub fn fit_for(tab: BrowserTab, set: Str, plate: Str) {
  tab.click("Job sheet for {set}")
  tab.type("Plate", plate)
  tab.click("Fit this set")
}

pub fn hold_for(tab: BrowserTab, set: Str, plate: Str) {
  tab.click("Job sheet for {set}")
  tab.type("Plate", plate)
  tab.click("Hold this set")
}

pub fn open_in_book(tab: BrowserTab, number: Int) {
  tab.click("Jobs")
  tab.click("Open job {number}")
}

// The count of this wheel and of the Midori tire, and how many of each are held. It leaves the tab
// on the Finder.
pub fn shelved(tab: BrowserTab, wheel: Str) -> List<Text> {
  var lines = List<Text>()
  for (screen, part) in [("Wheel stock", wheel), ("Tire stock", midori_tire)] {
    tab.click(screen)
    held = tab.texts(css("tr:has([aria-label=\"Count of {part}\"]) .held"))[0]
    lines.push("{tab.value("Count of {part}")} with {held} held")
  }

  tab.click("Finder")
  lines
}

// Each job's number, plate, total and state. It leaves the tab on the Finder.
pub fn jobs_in(tab: BrowserTab) -> List<Text> {
  tab.click("Jobs")
  cells = tab.texts(
    css(".jobs tr:has(b) td:is(:nth-child(1), :nth-child(3), :nth-child(6), :nth-child(7))")
  )
  tab.click("Finder")
  cells.chunks(4).map(row => row.join(" "))
}

pub fn toasts_in(tab: BrowserTab) -> List<Text> { tab.texts(css("[data-kind]")) }

// The prices in the list of sets, which tell the sample's sets apart.
pub fn listed_prices(tab: BrowserTab) -> List<Text> { tab.texts(css(".offers td > b")) }

pub fn number_in(tab: BrowserTab, selector: Str, attribute: Str) -> F64 {
  text = tab.attribute(css(selector), attribute) else panic("{selector} has no {attribute}")
  text.to_float() else panic("{text} isn't a number")
}

// How far inboard, outboard and up a drawn path reaches, in millimeters.
pub fn extent_of(tab: BrowserTab, selector: Str) -> (F64, F64, F64) {
  path = tab.attribute(css(selector), "d") else panic("{selector} isn't a path")
  var inboard = 1000.0, outboard = -1000.0, top = 0.0
  for word in path.words() {
    (x_text, some(y_text)) = word.cut(',') else continue
    (some(x), some(y)) = (x_text.to_float(), y_text.to_float()) else panic("{word} isn't a point")
    (inboard, outboard, top) = (min(inboard, x), max(outboard, x), max(top, -y))
  }

  (inboard, outboard, top)
}
