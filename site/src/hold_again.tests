// Holding a released job again, from its row under Jobs.
import test_tabs { BrowserTab, css, open_tab, wait }
import ./steps {
  behind_its_back, click_each, enter, fit_set, hold_again, hold_set, iwa_set, iwa_wheel, jobs_in,
  listed_prices, open_in_book, open_in_zone, release_job, remove_line, restore_sample, shelved,
  steel_set, steel_wheel, toasts_in,
}

with test_tabs

// Job 1 is the Iwa set for AB 12, and has been released.
fn open_with_released_job() -> BrowserTab {
  tab = open_in_zone("UTC")
  hold_set(tab, iwa_set, "AB 12")
  wait(1m)
  release_job(tab, 1)
  tab.click("Finder")
  tab
}

test "one press holds a job again, dated today, in every tab and after a reload" {
  (tab, other) = (open_with_released_job(), open_tab("/"))
  expect listed_prices(tab).size == 12
  wait(24h)
  hold_again(tab, 1)
  expect toasts_in(tab) == ["Job 1 is held for AB 12, at ¥143,200. ×"]
  if each(false, true) { tab.reload() }
  for it in [tab, other] {
    open_in_book(it, 1)
    expect it.texts(css(".heading dd"))[..4] == ["1", "2027-03-02", "AB 12", "Held"]
    it.click("Close")
    expect it.texts(css(".jobs td:nth-child(2)")) == ["2027-03-02"]
    expect not it.is_visible("Hold again, job 1")
    expect jobs_in(it) == ["1 AB 12 ¥143,200 Held"]
    expect shelved(it, iwa_wheel) == ["5 with 4 held", "12 with 4 held"]
    expect listed_prices(it).size == 11
  }
}

test "a job is held again for its own car at its own price, whatever the budget" {
  tab = open_with_released_job()
  enter(tab, "Budget for the set", "100000")
  tab.click("Wheel stock")
  enter(tab, "Price of {iwa_wheel}", "30000")
  tab.click("Mame 660")
  hold_again(tab, 1)
  wait(1m)
  open_in_book(tab, 1)
  expect tab.texts(css(".job-sheet :is(h2, .total)"))
    == ["Job sheet: Nagare", "Full set, including tax ¥143,200"]
  tab.click("Fit this set")
  expect toasts_in(tab)
    == ["Job 1 is fitted. Four wheels and four tires were taken from stock. Undo ×"]
  tab.click("Close")
  expect shelved(tab, iwa_wheel) == ["1 with 0 held", "8 with 0 held"]
}

test "a job that's outside the limits is held again, but isn't fitted" {
  tab = open_with_released_job()
  enter(tab, "Past the fender", "-2")
  hold_again(tab, 1)
  wait(1m)
  open_in_book(tab, 1)
  expect tab.has_text(css(".failures"), "Too far out at the fender")
  tab.click("Fit this set")
  expect toasts_in(tab) == ["That set doesn't meet the current limits, so job 1 is still held. ×"]
  tab.click("Close")
  expect jobs_in(tab) == ["1 AB 12 ¥143,200 Held"]
}

test "a job is held again even while the saved limits can't be read" {
  tab = open_with_released_job()
  tab.store(:local, "limits", "not limits")
  hold_again(tab, 1)
  expect jobs_in(tab) == ["1 AB 12 ¥143,200 Held"] and tab.stored(:local, "limits") == "not limits"
}

test "a job isn't held again while its plate has another hold, even one that the tab has missed" {
  tab = open_with_released_job()
  if each(false, true) {
    behind_its_back(tab, other => hold_set(other, steel_set, "ａｂ１２"))
  } else {
    hold_set(tab, steel_set, "ａｂ１２")
  }

  wait(1m)
  hold_again(tab, 1)
  expect toasts_in(tab)
    == ["Job 1 can't be held again, because its plate already has a set held, as job 2. ×"]
  expect shelved(tab, iwa_wheel) == ["5 with 0 held", "12 with 4 held"]
  release_job(tab, 2)
  hold_again(tab, 1)
  expect shelved(tab, iwa_wheel) == ["5 with 4 held", "12 with 4 held"]
  expect shelved(tab, steel_wheel) == ["8 with 0 held", "12 with 4 held"]
}

test "only a job with a plate can be held again, and then Undo holds it, however it began" {
  tab = open_tab("/")
  for plate in ["", "CD 34"] {
    fit_set(tab, steel_set, plate: plate)
    tab.click("Undo")
  }

  expect jobs_in(tab) == ["2 CD 34 ¥86,400 Released", "1 — ¥86,400 Released"]
  tab.click("Jobs")
  expect tab.texts(css(".jobs td:last-child")) == ["Hold again", ""]
  hold_again(tab, 2)
  open_in_book(tab, 2)
  click_each(tab, ["Fit this set", "Close", "Undo"])
  expect jobs_in(tab) == ["2 CD 34 ¥86,400 Held", "1 — ¥86,400 Released"]
  expect shelved(tab, steel_wheel) == ["8 with 4 held", "12 with 4 held"]
}

test "a job that a restore released is held again from the new lines, and its open sheet follows" {
  (tab, other) = (open_tab("/"), open_tab("/"))
  tab.click("Wheel stock")
  enter(tab, "Price of {iwa_wheel}", "30000")
  tab.click("Finder")
  hold_set(tab, iwa_set, "AB 12")
  open_in_book(other, 1)
  restore_sample(tab)
  hold_again(tab, 1)
  expect jobs_in(tab) == ["1 AB 12 ¥170,800 Held"]
  expect shelved(tab, iwa_wheel) == ["5 with 4 held", "12 with 4 held"]
  other.click("Fit this set")
  expect shelved(tab, iwa_wheel) == ["1 with 0 held", "8 with 0 held"]
  click_each(other, ["Close", "Undo"])
  tab.reload()
  expect shelved(tab, iwa_wheel) == ["5 with 4 held", "12 with 4 held"]
}

test "a tab that missed a job moving to new lines still fits it, and Undo holds it on those" {
  tab = open_tab("/")
  hold_set(tab, iwa_set, "AB 12")
  open_in_book(tab, 1)
  behind_its_back(tab, other => {
    restore_sample(other)
    hold_again(other, 1)
  })

  click_each(tab, ["Fit this set", "Close"])
  expect shelved(tab, iwa_wheel) == ["1 with 0 held", "8 with 0 held"]
  tab.click("Undo")
  expect shelved(tab, iwa_wheel) == ["5 with 4 held", "12 with 4 held"]
}

test "a job isn't held again if that can't be saved" {
  tab = open_with_released_job()
  tab.set_storage_full(true)
  hold_again(tab, 1)
  expect toasts_in(tab) == [
    "Nothing was changed. The stock couldn't be saved, because this browser's storage is full or turned off. ×",
  ]
  tab.reload()
  expect jobs_in(tab) == ["1 AB 12 ¥143,200 Released"]
  expect shelved(tab, iwa_wheel) == ["5 with 0 held", "12 with 0 held"]
}

test "a tab that's behind holds no job again whose wheels have been held, fitted or removed" {
  tab = open_with_released_job()
  fate = each("held", "fitted", "removed")
  behind_its_back(tab, other => match fate {
    "held" => hold_set(other, iwa_set, "CD 34")
    "fitted" => fit_set(other, iwa_set, plate: "CD 34")
    else => {
      other.click("Wheel stock")
      remove_line(other, iwa_wheel)
    }
  })

  before = tab.stored(:local, "stock")
  hold_again(tab, 1)
  expect toasts_in(tab) == [
    "Job 1 can't be held again, because fewer than four of its wheels or tires are free in stock. ×",
  ]
  expect tab.stored(:local, "stock") == before
}

test "a tab that missed a job being held again, or its book being lost, changes nothing" {
  tab = open_with_released_job()
  is_lost = each(false, true)
  behind_its_back(tab, other => if is_lost {
    other.store(:local, "stock", none)
    other.reload()
    hold_set(other, iwa_set, "AB 12")
    release_job(other, 1)
  } else {
    hold_again(other, 1)
  })

  before = tab.stored(:local, "stock")
  hold_again(tab, 1)
  var said: List<Text> = ["Nothing was changed, because job 1 is no longer released. ×"]
  if is_lost {
    said.push(
      "Another window saved at the same moment, so your change wasn't kept: releasing job 1. Check it, and try again. ×"
    )
  }

  expect toasts_in(tab) == said
  expect tab.stored(:local, "stock") == before
}

test "holding a job again doesn't save over a stock that can no longer be read" {
  tab = open_with_released_job()
  tab.store(:local, "stock", "not a stock", is_heard: false)
  hold_again(tab, 1)
  expect tab.has_text(css("[data-kind]"), "the saved stock can't be read")
  expect tab.stored(:local, "stock") == "not a stock"
}

test "a double click holds one job, and moves none" {
  set_time_limit(120s)
  tab = open_with_released_job()
  fit_set(tab, steel_set, plate: "CD 34")
  click_each(tab, ["Undo", "Jobs", "State"])

  // Asking for a box moves this test to Chromium, where the second click goes by position.
  _ = tab.bounding_box("Hold again, job 2")
  expect tab.texts(css(".jobs td > b")) == ["1", "2"]
  tab.double_click("Hold again, job 2")
  expect tab.texts(css(".jobs td > b")) == ["1", "2"]
  expect tab.texts(css(".jobs .badge")) == ["Released", "Held"]
}

test "Hold again shows whole and can be pressed on a phone, a tablet and a desktop" {
  set_time_limit(120s)
  tab = open_with_released_job()
  tab.resize(each(360, 800, 1280), 900)
  tab.click("Jobs")
  (button, table) = (tab.bounding_box("Hold again, job 1"), tab.bounding_box(css(".jobs table")))
  expect table.x <= button.x and button.x + button.width <= table.x + table.width
  expect not tab.overflows_horizontally(css("html, .jobs :has(> table)"))
  tab.click("Hold again, job 1")
  expect jobs_in(tab) == ["1 AB 12 ¥143,200 Held"]
}
