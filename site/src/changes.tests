// Every kind of change to the stock, and the mishaps that the tests of saving put in its way.
import test_tabs { BrowserTab, open_tab }
import ./steps {
  enter, fit_set, hold_set, iwa_set, remove_line, restore_sample, sakura_set, start_tire,
  start_wheel, steel_wheel, toasts_in,
}

pub type Change = fit | hold | undo | count | price | remove | add_wheel | add_tire | restore

// Each of these changes the list of sets, once the scarce set has been fitted.
pub fn make_change(change: Change, tab: BrowserTab) {
  if change is not :fit | :hold { tab.click("Wheel stock") }
  match change {
    :fit => fit_set(tab, sakura_set)
    :hold => hold_set(tab, iwa_set, "AB 12")
    :undo => tab.click("Undo")
    :count => enter(tab, "Count of {steel_wheel}", "3")
    :price => enter(tab, "Price of {steel_wheel}", "5")
    :remove => remove_line(tab, steel_wheel)
    :add_wheel | :add_tire => {
      if change is :add_wheel { start_wheel(tab) } else { start_tire(tab) }
      tab.click("Add to stock")
    }
    :restore => restore_sample(tab)
  }
}

// Saves a change over the tab's stock, from a window that last saw this one.
pub fn save_from(seen: Text?, tab: BrowserTab, is_heard: Bool = true) {
  other = open_tab("/", browser: "other")
  other.store(:local, "stock", seen)
  other.click("Tire stock")
  enter(other, "Price of Midori Eco 155/65R14 75", "1")
  tab.store(:local, "stock", other.stored(:local, "stock"), is_heard: is_heard)
  other.close()
}

pub fn losses_in(tab: BrowserTab) -> List<Text> {
  toasts_in(tab).filter(it => it.contains("wasn't kept"))
}

// This is two bytes short of an empty stock.
pub const damaged_stock = `{"wheels":{"lines":[],"next_id":1},"tires":{"lines":[],"next_id":1`

pub const stock_warning = "The saved stock couldn't be read, so this is the sample stock."

pub const unreadable_refusal = "Nothing was changed, because the saved stock can't be read. Restore the sample stock to replace it."
