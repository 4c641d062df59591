// One car has one plate, however that's typed.
import test_tabs { BrowserTab, css, open_tab }
import ./steps {
  click_each, fit_set, hold_set, iwa_set, jobs_in, open_in_book, open_sheet, release_open_job,
  saved_stock_text, shelved, steel_set, steel_wheel,
}

// Why the set can't be held for this plate.
fn refusal_for(tab: BrowserTab, set: Str, plate: Str) -> Text {
  hold_set(tab, set, plate)
  refusal = tab.texts(css(".job-sheet .alert")).join(" ")
  tab.press("escape")
  refusal
}

fn already_held(number: Int) -> Text {
  "That plate already has a set held, as job {number}. Fit or release it under Jobs."
}

test "a plate gets one hold and is found, whichever hyphen it's typed with" with test_tabs {
  tab = open_tab("/")
  plates = ["12-34", "12ー34", "12−34", "1234"].map(number => "品川 300 あ {number}")
  hold_set(tab, steel_set, plates[0])
  for plate in plates[1..] { expect refusal_for(tab, iwa_set, plate) == already_held(1) }
  hold_set(tab, iwa_set, "品川 300 あ ・・12")
  expect refusal_for(tab, steel_set, "品川 300 あ 12") == already_held(2)

  tab.click("Jobs")
  for plate in plates {
    tab.type("Search by plate", plate)
    expect tab.texts(css(".jobs .plate")) == ["品川 300 あ 12-34"]
  }
}

test "dashes or a zero-width space are no plate" with test_tabs {
  tab = open_tab("/")
  expect refusal_for(tab, steel_set, each("--", "\u{200b}"))
    == "Enter the car's plate to hold this set."
}

test "a plate of over 20 characters is refused, and isn't cut" with test_tabs {
  tab = open_tab("/")
  plate = "Shinagawa 300 a 12-34"
  open_sheet(tab, steel_set)
  if each(true, false) { tab.type("Plate", plate) } else { tab.paste("Plate", plate) }
  tab.click(each("Hold this set", "Fit this set"))
  expect tab.texts(css(".job-sheet .alert")) == ["A plate has 20 characters at most."]
  expect tab.value("Plate") == plate and tab.is_focused("Plate")
  expect tab.stored(:local, "stock") is none
}

// The steel set is held for "12-34" and for "1234", and the Iwa set for "-", as an earlier release
// could save them.
fn open_with_old_holds() -> BrowserTab {
  tab = open_tab("/")
  for (set, plate) in [(steel_set, "12-34"), (steel_set, "second"), (iwa_set, "third")] {
    hold_set(tab, set, plate)
  }

  saved = saved_stock_text(tab)
  without_saves = saved.cut_text(`,"saves":`).0
  tab.store(:local, "stock", "{without_saves.replace("second", "1234").replace("third", "-")}}")
  tab.reload()
  tab
}

test "an old book opens with every hold, though two share a plate and one has none" with test_tabs {
  tab = open_with_old_holds()
  expect jobs_in(tab) == ["3 - ¥143,200 Held", "2 1234 ¥86,400 Held", "1 12-34 ¥86,400 Held"]
  open_in_book(tab, 1)
  click_each(tab, ["Fit this set", "Undo", "Close", "Finder"])
  fit_set(tab, steel_set)
  expect jobs_in(tab) == [
    "4 — ¥86,400 Fitted",
    "3 - ¥143,200 Held",
    "2 1234 ¥86,400 Held",
    "1 12-34 ¥86,400 Released",
  ]
  expect shelved(tab, steel_wheel) == ["4 with 4 held", "8 with 8 held"]
}

test "an old hold with no plate is held after an Undo, but not again once it's released"
    with test_tabs {
  tab = open_with_old_holds()
  open_in_book(tab, 3)
  click_each(tab, ["Fit this set", "Undo"])
  release_open_job(tab)
  expect tab.texts(css(".jobs .badge"))[0] == "Released" and not tab.is_visible("Hold again, job 3")
}
