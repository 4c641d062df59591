import ./helpers { plain_tire, plain_wheel, stock_of }

const wider_wheel = Wheel { ..plain_wheel, width: 7.0 }

fn counts(stock: Stock) -> (List<Int>, List<Int>) {
  (stock.wheels.lines.map(line => Int(line.count)), stock.tires.lines.map(line => Int(line.count)))
}

test "a set takes four from its own two lines" {
  var stock = stock_of([plain_wheel, wider_wheel], [plain_tire], count: 7)
  stock.take_set(2, 1)
  expect counts(stock) == ([7, 3], [3])
}

test "no wheels are taken when the tires have run short" {
  var stock = stock_of([plain_wheel], [plain_tire])
  stock.set_count(:tire, 1, 3)
  expect stock.take_set(1, 1) fails Refusal.too_few
  expect counts(stock) == ([4], [3])
}

test "a part can't be listed twice" {
  var stock = stock_of([plain_wheel], [])
  expect stock.add_wheel(plain_wheel, 2, 500) fails Refusal.already_listed
}

test "a removed line's id isn't given to another part" {
  var stock = stock_of([plain_wheel], [plain_tire])
  stock.remove(:wheel, 1)
  stock.add_wheel(wider_wheel, 4, 500)
  expect stock.take_set(1, 1) fails Refusal.not_listed
}

test "a set can be put back, unless a line has since gone or filled up" {
  var stock = stock_of([plain_wheel], [plain_tire], count: 5)
  stock.take_set(1, 1)
  stock.put_back_set(1, 1)
  expect counts(stock) == ([5], [5])
  stock.set_count(:tire, 1, 996)
  expect stock.put_back_set(1, 1) fails Refusal.too_many
  stock.remove(:tire, 1)
  expect stock.put_back_set(1, 1) fails Refusal.not_listed
}

test "a set that was taken from a full shelf can be put back" {
  var stock = stock_of([plain_wheel], [plain_tire], count: 999)
  stock.take_set(1, 1)
  stock.put_back_set(1, 1)
  expect counts(stock) == ([999], [999])
}
