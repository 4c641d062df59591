import ./cars { car_of }
import ./helpers { plain_tire, plain_wheel, stock_of }
import ./parts { Tire, Wheel }
import ./search { find_offers }

// The set costs ¥120,000, and leaves 18.5 mm to the strut.
fn plain_stock() -> Stock { stock_of([plain_wheel], [plain_tire], count: 5) }

fn plain_offer() -> Offer { find_offers(car_of(:nagare), Limits {}, plain_stock())[0] }

test "a set is sold if it's within the newest limits, whatever they were when it was offered" {
  var stock = plain_stock()
  expect sell(edit stock, plain_offer(), Limits { min_inner_clearance: 19 }) fails RuledOut {}
  expect sell(edit stock, plain_offer(), Limits { min_inner_clearance: 18 }) succeeds
  expect sell(edit stock, plain_offer(), Limits {}) fails Refusal.too_few
}

test "the budget is held against the newest price" {
  var stock = plain_stock()
  stock.set_price(:tire, 1, 10_001)
  expect sell(edit stock, plain_offer(), Limits { budget: 120_000 }) fails RuledOut {}
  expect sell(edit stock, plain_offer(), Limits { budget: 120_004 }) succeeds
}

test "another part that has the same id is neither sold nor put back" {
  var stock = each(
    stock_of([Wheel { ..plain_wheel, offset: 44 }], [plain_tire]),
    stock_of([plain_wheel], [Tire { ..plain_tire, load_index: 92 }]),
  )
  expect sell(edit stock, plain_offer(), Limits {}) fails Refusal.not_listed
  expect undo(edit stock, plain_offer()) fails Refusal.not_listed
}
