import ./helpers { fitted, friday, plain_terms, plain_tire, plain_wheel, stock_of }

const wider_wheel = Wheel { ..plain_wheel, width: 7.0 }

fn counts(stock: Stock) -> (List<Int>, List<Int>) {
  (stock.wheels.lines.map(line => Int(line.count)), stock.tires.lines.map(line => Int(line.count)))
}

fn take_set(edit stock: Stock) { _ = stock.add_job(plain_terms(""), fitted, friday) }

fn put_back_set(edit stock: Stock) { stock.move_job(stock.book.jobs.size, :released, friday) }

test "a set takes four from its own two lines" {
  var stock = stock_of([plain_wheel, wider_wheel], [plain_tire], count: 7)
  terms = Terms { ..plain_terms(""), wheel: Item { id: 2, part: wider_wheel, price: 20_000 } }
  _ = stock.add_job(terms, fitted, friday)
  expect counts(stock) == ([7, 3], [3])
}

test "no wheels are taken when the tires have run short" {
  var stock = stock_of([plain_wheel], [plain_tire])
  stock.set_count(:tire, 1, 3)
  expect take_set(edit stock) fails Refusal.too_few
  expect counts(stock) == ([4], [3])
}

test "a part can't be listed twice" {
  var stock = stock_of([plain_wheel], [])
  expect stock.add_wheel(plain_wheel, 2, 500) fails Refusal.already_listed
}

test "a removed line's id isn't given to another part" {
  var stock = stock_of([plain_wheel], [plain_tire])
  stock.remove(:wheel, 1)
  stock.add_wheel(wider_wheel, 4, 500)
  expect take_set(edit stock) fails Refusal.not_listed
}

test "a set can be put back, unless a line has since gone or filled up" {
  var stock = stock_of([plain_wheel], [plain_tire], count: 5)
  take_set(edit stock)
  put_back_set(edit stock)
  expect counts(stock) == ([5], [5])
  take_set(edit stock)
  stock.set_count(:tire, 1, 996)
  expect put_back_set(edit stock) fails Refusal.too_many
  stock.remove(:tire, 1)
  expect put_back_set(edit stock) fails Refusal.not_listed
}

test "a set that was taken from a full shelf can be put back" {
  var stock = stock_of([plain_wheel], [plain_tire], count: 999)
  take_set(edit stock)
  put_back_set(edit stock)
  expect counts(stock) == ([999], [999])
}

fn held(stock: Stock) -> (List<Int>, List<Int>) {
  (stock.wheels.lines.map(line => Int(line.held)), stock.tires.lines.map(line => Int(line.held)))
}

test "held parts stay in the count, and go only to their own job" {
  var stock = stock_of([plain_wheel, wider_wheel], [plain_tire], count: 7)
  _ = stock.add_job(plain_terms("AB 12"), :held, friday)
  expect counts(stock) == ([7, 7], [7]) and held(stock) == ([4, 0], [4])
  expect stock.add_job(plain_terms("CD 34"), each(:held, fitted), friday) fails Refusal.too_few
  stock.move_job(1, fitted, friday)
  expect counts(stock) == ([3, 7], [3]) and held(stock) == ([0, 0], [0])
}

test "a line keeps what's held until that's released" {
  var stock = stock_of([plain_wheel], [plain_tire], count: 7)
  _ = stock.add_job(plain_terms("AB 12"), :held, friday)
  kind = each(Kind.all)
  expect stock.set_count(kind, 1, 4) succeeds
  expect stock.set_count(kind, 1, 3) fails Refusal.held
  expect stock.remove(kind, 1) fails Refusal.held
  stock.move_job(1, :released, friday)
  expect stock.set_count(kind, 1, 3) succeeds
  expect stock.remove(kind, 1) succeeds
}

test "a saved stock that promises a part twice isn't read" {
  var stock = stock_of([plain_wheel], [plain_tire])
  _ = stock.add_job(plain_terms("AB 12"), :held, friday)
  text = json.encode(stock)
  expect json.try_decode<Stock>(text) == stock
  (good, bad) = each((`"count":4`, `"count":3`), (`"held":4`, `"held":0`))
  expect json.try_decode<Stock>(text.replace(good, bad)) is none
}

test "a stock that was saved before there were jobs opens with an empty book" {
  wheel = `{"name":"Plain","diameter":16,"width":6.5,"offset":45,"bolts":"five_114","bore":64.1,"max_load":650}`
  tire = `{"name":"Round","width":205,"aspect":55,"rim_diameter":16,"load_index":91,"narrowest_rim":5.5,"widest_rim":7.5}`
  shelves = `{"wheels":{"lines":[{"id":1,"part":WHEEL,"count":4,"price":20000}],"next_id":2},"tires":{"lines":[{"id":1,"part":TIRE,"count":4,"price":10000}],"next_id":2}}`
  stock = json.decode<Stock>(shelves.replace("WHEEL", wheel).replace("TIRE", tire))
  expect stock == stock_of([plain_wheel], [plain_tire]) and stock.book.jobs == []
}
