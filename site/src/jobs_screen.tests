import json
import test_tabs { css, open_tab, wait }
import ./helpers { friday, plain_terms, plain_tire, plain_wheel, stock_of }
import ./steps {
  start_restore, behind_its_back, click_each, enter, fit_set, hold_set, iwa_set, iwa_wheel, jobs_in,
  listed_prices, open_in_book, open_in_zone, open_sheet, release_job, release_open_job, sakura_set,
  shelved, steel_set, steel_wheel, toasts_in,
}

with test_tabs

test "the book starts empty, and says where jobs come from" {
  tab = open_tab("/")
  tab.click("Jobs")
  expect tab.has_text(css(".jobs"), "There are no jobs yet.")
}

test "every tab lists each fitting, highest number first, with or without a plate" {
  (tab, other) = (open_in_zone("UTC"), open_tab("/"))
  other.click("Jobs")
  fit_set(tab, steel_set, plate: " AB 12 ")
  tab.click("Mame 660")
  fit_set(tab, "Hagane Steel 14×4.5J +45 with Shizuka Tour 165/60R14 75")
  today = "{time.date(Clock.now())}"
  expect other.texts(css(".jobs td:nth-child(-n+7)")).chunks(7).map(row => row.join(" | ")) == [
    "2 | {today} | — | Mame 660 | Hagane Steel 14×4.5J +45 Shizuka Tour 165/60R14 75 | ¥54,800 | Fitted",
    "1 | {today} | AB 12 | Nagare | Hagane Steel 16×6.5J +40 Midori Eco 205/55R16 91 | ¥86,400 | Fitted",
  ]
}

test "a job is dated by the local day of its last change of state" {
  // A test's clock starts at 09:00 UTC on March 1, which is six hours before midnight in Japan.
  tab = open_in_zone("Asia/Tokyo")
  wait(6h - 5s)
  fit_set(tab, iwa_set)
  wait(6s)
  tab.click("Jobs")
  expect tab.texts(css(".jobs td:nth-child(2)")) == ["2027-03-01"]
  expect tab.is_visible("Open job 1")
  tab.click("Undo")
  expect not tab.is_visible("Open job 1")
  expect tab.texts(css(".jobs td:nth-child(2)")) == ["2027-03-02"]
  expect jobs_in(tab) == ["1 — ¥143,200 Released"]
}

test "the search finds any part of a plate, compared as plates are, and nothing else" {
  var stock = stock_of([plain_wheel], [plain_tire], count: 99)
  plates: List<book.Plate> = ["品川 300 さ 12-34", "AB 12", "品川 300 ざ 1"]
  for plate in plates { _ = stock.add_job(plain_terms(plate), :held, friday) }
  tab = open_tab("/")
  tab.store(:local, "stock", json.encode(stock))
  tab.click("Jobs")
  expect tab.texts(css(".jobs td:nth-child(2)")).first() == "2027-01-08"
  for (typed, found) in [
    ("３００さ", "1"), ("ｂ１", "2"), ("1 2", "2 1"), (" ", "3 2 1"), ("12 AB", ""), ("nagare", ""),
  ] {
    tab.type("Search by plate", typed)
    expect tab.texts(css(".jobs td > b")).join(" ") == found
  }

  expect tab.has_text(css(".jobs"), "No job has that in its plate.")
}

test "a book that can't be read is neither called empty nor listed as it last was" {
  tab = open_tab("/")
  fit_set(tab, steel_set)
  tab.store(:local, "stock", "not a stock")
  tab.click("Jobs")
  expect tab.has_text(css(".jobs"), "The jobs are saved with the stock, so they can't be listed.")
}

test "a job is released after a yes, restoring releases the rest, and the numbers go on" {
  set_time_limit(120s)
  tab = open_tab("/")
  for plate in ["AB 12", "CD 34"] { hold_set(tab, steel_set, plate) }
  open_in_book(tab, 1)
  for answer in ["Cancel", "Release"] {
    tab.click("Release this set")
    tab.click(answer)
  }

  expect jobs_in(tab) == ["2 CD 34 ¥86,400 Held", "1 AB 12 ¥86,400 Released"]
  expect listed_prices(tab).size == 12
  tab.click("Wheel stock")
  enter(tab, "Count of {steel_wheel}", "7")
  expect shelved(tab, steel_wheel) == ["7 with 4 held", "12 with 4 held"]
  expect listed_prices(tab).size == 11

  start_restore(tab)
  expect tab.has_text(css("dialog"), "1 hold will be released")
  tab.click("Restore")
  expect jobs_in(tab) == ["2 CD 34 ¥86,400 Released", "1 AB 12 ¥86,400 Released"]
  expect listed_prices(tab).size == 12
  hold_set(tab, steel_set, "CD 34")
  expect jobs_in(tab).first() == "3 CD 34 ¥86,400 Held"
}

test "a Held job is fitted to its own car at its own price, and Undo holds it again" {
  tab = open_tab("/")
  hold_set(tab, iwa_set, "AB 12")
  enter(tab, "Budget for the set", "100000")
  tab.click("Wheel stock")
  enter(tab, "Price of {iwa_wheel}", "30000")
  tab.click("Mame 660")
  open_in_book(tab, 1)
  expect tab.texts(css(".job-sheet :is(h2, .total)"))
    == ["Job sheet: Nagare", "Full set, including tax ¥143,200"]
  tab.click("Fit this set")
  expect tab.texts(css(".heading dd"))[3] == "Fitted" and not tab.is_visible("Fit this set")
  tab.click("Close")
  expect jobs_in(tab) == ["1 AB 12 ¥143,200 Fitted"]
  expect shelved(tab, iwa_wheel) == ["1 with 0 held", "8 with 0 held"]
  tab.click("Undo")
  expect jobs_in(tab) == ["1 AB 12 ¥143,200 Held"]
  expect shelved(tab, iwa_wheel) == ["5 with 4 held", "12 with 4 held"]
}

test "a Held job is fitted only within the saved limits, even if the tab has missed them" {
  tab = open_tab("/")
  hold_set(tab, iwa_set, "AB 12")
  open_in_book(tab, 1)
  behind_its_back(tab, other => enter(other, "Past the fender", "-2"))
  tab.click("Fit this set")
  expect toasts_in(tab).has("That set doesn't meet the current limits, so job 1 is still held. ×")
  expect tab.texts(css(".failures"))
    == ["This set can't be fitted within the current limits. Too far out at the fender."]
  tab.click("Close")
  expect jobs_in(tab) == ["1 AB 12 ¥143,200 Held"]

  enter(tab, "Past the fender", "-1")
  open_in_book(tab, 1)
  tab.click("Fit this set")
  expect tab.texts(css(".heading dd"))[3] == "Fitted"
  expect tab.texts(css(".job-sheet tbody td"))[3] == "1.0 mm inside"
}

test "a tab that missed a hold can neither fit that set nor hold it" {
  second = open_tab("/")
  open_sheet(second, iwa_set)
  behind_its_back(second, first => hold_set(first, iwa_set, "AB 12"))
  second.type("Plate", "CD 34")
  second.click(each("Fit this set", "Hold this set"))
  expect toasts_in(second) == ["That set has just been held for another customer. ×"]
  expect jobs_in(second) == ["1 AB 12 ¥143,200 Held"]
}

test "a tab that missed a job's fitting can neither fit it nor release it" {
  second = open_tab("/")
  hold_set(second, iwa_set, "AB 12")
  open_in_book(second, 1)
  behind_its_back(second, first => {
    open_in_book(first, 1)
    first.click("Fit this set")
  })

  wait(1m)
  if each(true, false) { second.click("Fit this set") } else { release_open_job(second) }
  expect toasts_in(second) == ["Nothing was changed, because job 1 is no longer held. ×"]
  second.click("Close")
  expect jobs_in(second) == ["1 AB 12 ¥143,200 Fitted"]
  expect shelved(second, iwa_wheel) == ["1 with 0 held", "8 with 0 held"]
}

test "an open sheet is withdrawn when another tab releases its job" {
  (tab, other) = (open_tab("/"), open_tab("/"))
  hold_set(tab, iwa_set, "AB 12")
  for it in [tab, other] { open_in_book(it, 1) }
  release_open_job(other)
  expect tab.is_visible("Job 1 has been released, so it has no sheet.")
    and tab.count(css(".bill")) == 0
}

test "an undone fitting frees its plate, and a job stays Held if its change can't be saved" {
  tab = open_tab("/")
  fit_set(tab, steel_set, plate: "AB 12")
  tab.click("Undo")
  expect shelved(tab, steel_wheel) == ["8 with 0 held", "12 with 0 held"]
  hold_set(tab, steel_set, "AB 12")
  open_in_book(tab, 2)
  tab.set_storage_full(true)
  if each(true, false) { tab.click("Fit this set") } else { release_open_job(tab) }
  expect tab.has_text(css("body"), "storage is full") and not tab.is_visible("Undo")
  tab.reload()
  expect jobs_in(tab) == ["2 AB 12 ¥86,400 Held", "1 AB 12 ¥86,400 Released"]
  expect shelved(tab, steel_wheel) == ["8 with 4 held", "12 with 4 held"]
}

test "the book and a job's sheet fit a phone and a tablet, with the longest plate" {
  set_time_limit(120s)
  tab = open_tab("/")
  hold_set(tab, iwa_set, "W".repeat(20))
  for width in [360, 800] {
    tab.resize(width, 800)
    open_in_book(tab, 1)
    expect not tab.overflows_horizontally(css("html, .job-sheet, .jobs :has(> table)"))
    tab.click("Close")
  }
}

test "each heading sorts the jobs by what they show, and each state has its own color" {
  set_time_limit(120s)
  tab = open_tab("/")
  hold_set(tab, steel_set, "CD 34")
  fit_set(tab, iwa_set, plate: "EF 56")
  hold_set(tab, sakura_set, "AB 12")
  release_job(tab, 3)
  for (heading, order) in [
    ("State", "2 1 3"), ("Total", "1 3 2"), ("Plate", "3 1 2"), ("Set", "1 2 3"),
  ] {
    click_each(tab, ["Finder", "Jobs", heading])
    expect tab.texts(css(".jobs td > b")).join(" ") == order
  }

  expect tab.texts(css(".jobs .badge.warning")) == ["Held"]
  expect tab.texts(css(".jobs .badge.success")) == ["Fitted"]
  expect tab.texts(css(".jobs .badge:not(.warning, .success)")) == ["Released"]
}
