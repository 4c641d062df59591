import json
import ./helpers { friday, plain_tire, plain_wheel, stock_of }
import ./parts { Tire, Wheel }
import ./search { find_offers }

// The set costs ¥120,000, and leaves 18.5 mm to the strut.
fn plain_stock() -> Stock { stock_of([plain_wheel], [plain_tire], count: 5) }

fn plain_order(plate: Plate = "") -> Order {
  offer = find_offers(car_of(:nagare), Limits {}, plain_stock())[0]
  Order { offer, model: :nagare, plate, placed_at: friday.start_of_day() }
}

test "a set is sold if it's within the newest limits, whatever they were when it was offered" {
  var stock = plain_stock()
  expect sell(
    edit stock,
    plain_order(),
    Limits { min_inner_clearance: 19 },
    friday,
  ) fails RuledOut {}
  expect sell(edit stock, plain_order(), Limits { min_inner_clearance: 18 }, friday) succeeds
  expect sell(edit stock, plain_order(), Limits {}, friday) fails Refusal.too_few
}

test "the budget is held against the newest price" {
  var stock = plain_stock()
  stock.set_price(:tire, 1, 10_001)
  expect sell(edit stock, plain_order(), Limits { budget: 120_000 }, friday) fails RuledOut {}
  expect sell(edit stock, plain_order(), Limits { budget: 120_004 }, friday) succeeds
}

test "another part that has the same id is neither sold nor put back" {
  var stock = each(
    stock_of([Wheel { ..plain_wheel, offset: 44 }], [plain_tire]),
    stock_of([plain_wheel], [Tire { ..plain_tire, load_index: 92 }]),
  )
  expect sell(edit stock, plain_order(), Limits {}, friday) fails Refusal.not_listed

  var lost = plain_stock()
  job = sell(edit lost, plain_order(), Limits {}, friday)
  expect undo(edit stock, job, friday) fails MovedOn {}
  stock =
    json.decode<Stock>(json.encode(stock).replace(json.encode(stock.book), json.encode(lost.book)))
  expect undo(edit stock, job, friday) fails Refusal.not_listed
}

test "a sale makes a job at the newest prices, and it can be undone only once" {
  var stock = plain_stock()
  stock.set_price(:wheel, 1, 21_000)
  job = sell(edit stock, plain_order("AB 12"), Limits {}, friday)
  expect (job.number, job.terms.wheel.price, job.terms.tire.price) == (1, 21_000, 10_000)
  undo(edit stock, job, helpers.saturday)
  expect stock.book.jobs == [Job { ..job, state: :released, date: helpers.saturday }]
  expect undo(edit stock, job, friday) fails MovedOn {}
}
