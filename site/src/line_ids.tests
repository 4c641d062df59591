// A pin or an Undo goes by a line's id, so no id may come round again.
import json
import test_tabs { BrowserTab, open_tab, wait }
import ./changes { Change, damaged_stock, make_change }
import ./sample { sample_stock }
import ./steps { saved_stock_text }
import ./stock { Kind, Stock }

with test_tabs

fn ids_in(stock: Stock) -> List<(Kind, Int)> {
  stock.wheels.lines.map(line => (Kind.wheel, line.id))
    + stock.tires.lines.map(line => (Kind.tire, line.id))
}

// The ids that the change gives to new lines, on each shelf.
fn new_ids_from(change: Change, tab: BrowserTab) -> List<(Kind, Int)> {
  wait(10s)
  make_change(change, tab)
  now = json.decode<Stock>(saved_stock_text(tab))
  ids_in(now).filter(id => not ids_in(sample_stock()).has(id))
}

test "a new line never gets an earlier line's id, even if the saved stock was lost in between" {
  set_time_limit(120s)
  (first, left, second) = each<(Change, Text?, Change)>(
    (:add_wheel, none, :add_wheel),
    (:add_tire, none, :add_tire),
    (:restore, none, :add_wheel),
    (:add_tire, damaged_stock, :restore),
    (:restore, damaged_stock, :restore),
  )
  tab = open_tab("/")
  earlier = new_ids_from(first, tab)
  tab.store(:local, "stock", left)
  tab.reload()
  later = new_ids_from(second, tab)
  expect not earlier.is_empty() and not later.is_empty()
  expect later.filter(id => earlier.has(id)) == []
}
