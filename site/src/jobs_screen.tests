import json
import test_tabs { css, open_tab, wait }
import ./helpers { friday, plain_terms, plain_tire, plain_wheel, stock_of }
import ./steps { fit_for, iwa_set, jobs_in, steel_set }

with test_tabs

test "the book starts empty, and says where jobs come from" {
  tab = open_tab("/")
  tab.click("Jobs")
  expect tab.has_text(css(".jobs"), "There are no jobs yet.")
}

test "every tab lists each fitting, highest number first, with or without a plate" {
  (tab, other) = (steps.open_in_zone("UTC"), open_tab("/"))
  other.click("Jobs")
  fit_for(tab, steel_set, " AB 12 ")
  tab.click("Mame 660")
  fit_for(tab, "Hagane Steel 14×4.5J +45 with Shizuka Tour 165/60R14 75", "")
  today = "{time.date(Clock.now())}"
  expect other.texts(css(".jobs td:nth-child(-n+7)")).chunks(7).map(row => row.join(" | ")) == [
    "2 | {today} | — | Mame 660 | Hagane Steel 14×4.5J +45 Shizuka Tour 165/60R14 75 | ¥54,800 | Fitted",
    "1 | {today} | AB 12 | Nagare | Hagane Steel 16×6.5J +40 Midori Eco 205/55R16 91 | ¥86,400 | Fitted",
  ]
}

test "a job is dated by the local day of its last change of state" {
  // A test's clock starts at 09:00 UTC on March 1, which is six hours before midnight in Japan.
  tab = steps.open_in_zone("Asia/Tokyo")
  wait(6h - 5s)
  fit_for(tab, iwa_set, "")
  wait(6s)
  tab.click("Jobs")
  expect tab.texts(css(".jobs td:nth-child(2)")) == ["2027-03-01"]
  expect tab.is_visible("Open job 1")
  tab.click("Undo")
  expect not tab.is_visible("Open job 1")
  expect tab.texts(css(".jobs td:nth-child(2)")) == ["2027-03-02"]
  expect jobs_in(tab) == ["1 — ¥143,200 Released"]
}

test "the search finds any part of a plate, compared as names are, and nothing else" {
  var stock = stock_of([plain_wheel], [plain_tire], count: 99)
  plates: List<book.Plate> = ["品川 300 さ 12-34", "AB 12", "品川 300 ざ 1"]
  for plate in plates { _ = stock.add_job(plain_terms(plate), :held, friday) }
  tab = open_tab("/")
  tab.store(:local, "stock", json.encode(stock))
  tab.click("Jobs")
  expect tab.texts(css(".jobs td:nth-child(2)")).first() == "2027-01-08"
  for (typed, found) in [
    ("３００さ", "1"), ("ｂ１", "2"), ("1 2", "2 1"), (" ", "3 2 1"), ("12 AB", ""), ("nagare", ""),
  ] {
    tab.type("Search by plate", typed)
    expect tab.texts(css(".jobs td > b")).join(" ") == found
  }

  expect tab.has_text(css(".jobs"), "No job has that in its plate.")
}

test "a book that can't be read is neither called empty nor listed as it last was" {
  tab = open_tab("/")
  fit_for(tab, steel_set, "")
  tab.store(:local, "stock", "not a stock")
  tab.click("Jobs")
  expect tab.has_text(css(".jobs"), "The jobs are saved with the stock, so they can't be listed.")
}
