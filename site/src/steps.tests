// Steps and questions that the page tests share.
import test_tabs { BrowserTab, css, open_blank_tab, open_tab }

// The sample has 5 of the Iwa wheel, 8 of the steel one, 4 of the Sakura and 12 of their tire.
pub const iwa_wheel = "Iwa Trail 16×7.0J +35"
pub const steel_wheel = "Hagane Steel 16×6.5J +40"
pub const sakura_wheel = "Sakura Ten 16×6.5J +48"
pub const midori_tire = "Midori Eco 205/55R16 91"
pub const iwa_set = "{iwa_wheel} with {midori_tire}"
pub const steel_set = "{steel_wheel} with {midori_tire}"
pub const sakura_set = "{sakura_wheel} with {midori_tire}"

// There are just four of this wheel and four of its tire, which is in three sets.
pub const scarce_set = "Kaze Five 18×7.0J +42 with Kamisori Sport 215/40R18 89"

pub fn open_in_zone(zone: Str) -> BrowserTab {
  tab = open_blank_tab()
  tab.set_time_zone(zone)
  tab.visit("/")
  tab
}

pub fn click_each(tab: BrowserTab, labels: [Str]) {
  for label in labels { tab.click(label) }
}

pub fn enter(tab: BrowserTab, field: Str, text: Str) {
  tab.type(field, text)
  tab.press("enter")
}

pub fn reset_the_limits(tab: BrowserTab) { click_each(tab, ["Reset limits", "Reset"]) }

pub fn fill(tab: BrowserTab, entries: [(Str, Str)]) {
  for (name, text) in entries { tab.type(css("dialog [name={name}]"), text) }
}

pub fn start_wheel(tab: BrowserTab) {
  tab.click("Wheel stock")
  tab.click("Add a wheel")
  fill(tab, [("name", " Hoshi Star "), ("diameter", "16"), ("width", "7"), ("offset", "44")])
  fill(tab, [("bolts", "five_114"), ("bore", "60.1"), ("max_load", "600"), ("price", "5000")])
}

pub fn start_tire(tab: BrowserTab) {
  tab.click("Tire stock")
  tab.click("Add a tire")
  fill(tab, [("name", "Yuki"), ("width", "195"), ("aspect", "60"), ("rim_diameter", "16")])
  fill(tab, [
    ("load_index", "89"), ("narrowest_rim", "5.5"), ("widest_rim", "7"), ("price", "4000"),
  ])
}

// Makes changes to what's saved that the tab doesn't hear of, as if it had been frozen meanwhile.
// Every tab of one browser would hear, so they're made in another browser and copied over.
pub fn behind_its_back(tab: BrowserTab, steps: fn(BrowserTab)) {
  other = open_tab("/", browser: "other")
  for key in ["stock", "limits"] { other.store(:local, key, tab.stored(:local, key)) }
  steps(other)
  for key in ["stock", "limits"] {
    tab.store(:local, key, other.stored(:local, key), is_heard: false)
  }

  other.close()
}

pub fn open_sheet(tab: BrowserTab, set: Str) { tab.click(sheet_button(set)) }

// The first card has the wheels that the car arrived on, and the finalists follow by price.
pub fn open_cheapest_finalist(tab: BrowserTab) {
  tab.click(css("article:nth-of-type(2) footer button"))
}

pub fn fit_set(tab: BrowserTab, set: Str, plate: Str = "") {
  open_sheet(tab, set)
  tab.type("Plate", plate)
  tab.click("Fit this set")
}

pub fn hold_set(tab: BrowserTab, set: Str, plate: Str) {
  open_sheet(tab, set)
  tab.type("Plate", plate)
  tab.click("Hold this set")
}

pub fn open_in_book(tab: BrowserTab, number: Int) { click_each(tab, ["Jobs", "Open job {number}"]) }

// This is for the job whose sheet is open.
pub fn release_open_job(tab: BrowserTab) { click_each(tab, ["Release this set", "Release"]) }

pub fn release_job(tab: BrowserTab, number: Int) {
  open_in_book(tab, number)
  release_open_job(tab)
}

pub fn hold_again(tab: BrowserTab, number: Int) {
  click_each(tab, ["Jobs", "Hold again, job {number}"])
}

// The line's shelf has to be showing.
pub fn remove_line(tab: BrowserTab, part: Str) {
  tab.click("Remove {part}")
  tab.click(css("dialog .danger"))
}

pub fn start_restore(tab: BrowserTab, screen: Str = "Wheel stock") {
  click_each(tab, [screen, "Restore sample stock"])
}

pub fn restore_sample(tab: BrowserTab, screen: Str = "Wheel stock") {
  start_restore(tab, screen: screen)
  tab.click("Restore")
}

fn sheet_button(set: Str) -> Text { "Job sheet for {set}" }

pub fn is_on_offer(tab: BrowserTab, set: Str) -> Bool { tab.is_visible(sheet_button(set)) }

// The count of this wheel and of the Midori tire, and how many of each are held. It leaves the tab
// on the Finder.
pub fn shelved(tab: BrowserTab, wheel: Str) -> List<Text> {
  var lines = List<Text>()
  for (screen, part) in [("Wheel stock", wheel), ("Tire stock", midori_tire)] {
    tab.click(screen)
    held = tab.texts(css("tr:has([aria-label=\"Count of {part}\"]) .held"))[0]
    lines.push("{tab.value("Count of {part}")} with {held} held")
  }

  tab.click("Finder")
  lines
}

// Each job's number, plate, total and state. It leaves the tab on the Finder.
pub fn jobs_in(tab: BrowserTab) -> List<Text> {
  tab.click("Jobs")
  cells = tab.texts(
    css(".jobs tr:has(b) td:is(:nth-child(1), :nth-child(3), :nth-child(6), :nth-child(7))")
  )
  tab.click("Finder")
  cells.chunks(4).map(row => row.join(" "))
}

pub fn saved_stock_text(tab: BrowserTab) -> Text {
  tab.stored(:local, "stock") else panic("nothing was saved")
}

pub fn toasts_in(tab: BrowserTab) -> List<Text> { tab.texts(css("[data-kind]")) }

// The prices in the list of sets, which tell the sample's sets apart.
pub fn listed_prices(tab: BrowserTab) -> List<Text> { tab.texts(css(".offers td > b")) }

pub fn number_in(tab: BrowserTab, selector: Str, attribute: Str) -> F64 {
  text = tab.attribute(css(selector), attribute) else panic("{selector} has no {attribute}")
  text.to_float() else panic("{text} isn't a number")
}

// How far inboard, outboard and up a drawn path reaches, in millimeters.
pub fn extent_of(tab: BrowserTab, selector: Str) -> (F64, F64, F64) {
  path = tab.attribute(css(selector), "d") else panic("{selector} isn't a path")
  var inboard = 1000.0, outboard = -1000.0, top = 0.0
  for word in path.words() {
    (x_text, some(y_text)) = word.cut(',') else continue
    (some(x), some(y)) = (x_text.to_float(), y_text.to_float()) else panic("{word} isn't a point")
    (inboard, outboard, top) = (min(inboard, x), max(outboard, x), max(top, -y))
  }

  (inboard, outboard, top)
}
