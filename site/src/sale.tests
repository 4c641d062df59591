import json
import ./book { PlateRefusal }
import ./helpers { friday, plain_tire, plain_wheel, saturday, stock_of }
import ./stock { Kind }
import ./parts { Tire, Wheel }
import ./search { find_offers }

// The set costs ¥120,000, and leaves 18.5 mm to the strut.
fn plain_stock() -> Stock { stock_of([plain_wheel], [plain_tire], count: 5) }

fn plain_order(plate: Plate = "") -> Order {
  offer = find_offers(car_of(:nagare), Limits {}, plain_stock())[0]
  Order { offer, model: :nagare, plate, placed_at: friday.start_of_day() }
}

test "a set is sold if it's within the newest limits, whatever they were when it was offered" {
  var stock = plain_stock()
  expect sell(
    edit stock,
    plain_order(),
    Limits { min_inner_clearance: 19 },
    friday,
  ) fails RuledOut {}
  expect sell(edit stock, plain_order(), Limits { min_inner_clearance: 18 }, friday) succeeds
  expect sell(edit stock, plain_order(), Limits {}, friday) fails Refusal.too_few
}

test "the budget is held against the newest price" {
  var stock = plain_stock()
  stock.set_price(:tire, 1, 10_001)
  expect sell(edit stock, plain_order(), Limits { budget: 120_000 }, friday) fails RuledOut {}
  expect sell(edit stock, plain_order(), Limits { budget: 120_004 }, friday) succeeds
}

test "another part that has the same id is neither sold nor put back" {
  var stock = each(
    stock_of([Wheel { ..plain_wheel, offset: 44 }], [plain_tire]),
    stock_of([plain_wheel], [Tire { ..plain_tire, load_index: 92 }]),
  )
  expect sell(edit stock, plain_order(), Limits {}, friday) fails Refusal.not_listed

  var lost = plain_stock()
  job = sell(edit lost, plain_order(), Limits {}, friday)
  expect undo(edit stock, job, friday) fails MovedOn {}
  stock =
    json.decode<Stock>(json.encode(stock).replace(json.encode(stock.book), json.encode(lost.book)))
  expect undo(edit stock, job, friday) fails Refusal.not_listed
}

test "a sale makes a job at the newest prices, and it can be undone only once" {
  var stock = plain_stock()
  stock.set_price(:wheel, 1, 21_000)
  job = sell(edit stock, plain_order("AB 12"), Limits {}, friday)
  expect (job.number, job.terms.wheel.price, job.terms.tire.price) == (1, 21_000, 10_000)
  undo(edit stock, job, saturday)
  expect stock.book.jobs == [Job { ..job, state: :released, date: saturday }]
  expect undo(edit stock, job, friday) fails MovedOn {}
}

test "a held job is fitted once, by every limit but the budget" {
  var stock = plain_stock()
  job = hold(edit stock, plain_order("AB 12"), Limits {}, friday)
  expect fit_held(edit stock, job, Limits { min_inner_clearance: 19 }, friday) fails RuledOut {}
  expect fit_held(edit stock, job, Limits { min_inner_clearance: 18, budget: 0 }, friday) succeeds
  expect fit_held(edit stock, job, Limits {}, friday) fails MovedOn {}
  expect release(edit stock, job, friday) fails MovedOn {}
}

test "Undo holds a set again, unless its plate has another hold by then" {
  (plate, state, held) = each<(Plate, State, Int)>(("CD 34", :held, 8), ("ａｂ１２", :released, 4))
  var stock = stock_of([plain_wheel], [plain_tire], count: 8)
  job = hold(edit stock, plain_order("AB 12"), Limits {}, friday)
  _ = fit_held(edit stock, job, Limits {}, friday)
  _ = hold(edit stock, plain_order(plate), Limits {}, friday)
  undo(edit stock, job, friday)
  expect stock.book.jobs[0].state == state
  expect stock.tires.lines[0].count == 8 and stock.tires.lines[0].held == held
}

fn released_job(edit stock: Stock) -> Job {
  job = hold(edit stock, plain_order("AB 12"), Limits {}, friday)
  release(edit stock, job, friday)
  job
}

test "a released job is held again once, at its own prices and with the new date" {
  var stock = plain_stock()
  job = released_job(edit stock)
  stock.set_price(:wheel, 1, 30_000)
  hold_again(edit stock, job, saturday)
  expect stock.book.jobs == [Job { ..job, state: :held, date: saturday }]
  expect stock.wheels.lines == [Line { id: 1, part: plain_wheel, count: 5, price: 30_000, held: 4 }]
  expect hold_again(edit stock, job, saturday) fails MovedOn {}
}

test "a job is held again only with four of each part free" {
  var stock = plain_stock()
  job = released_job(edit stock)
  kind = each(Kind.all)
  stock.set_count(kind, 1, 3)
  expect hold_again(edit stock, job, friday) fails Refusal.too_few
  stock.set_count(kind, 1, 7)
  other = hold(edit stock, plain_order("CD 34"), Limits {}, friday)
  expect hold_again(edit stock, job, friday) fails Refusal.too_few
  release(edit stock, other, friday)
  stock.set_count(kind, 1, 4)
  expect hold_again(edit stock, job, friday) succeeds
  release(edit stock, job, friday)
  stock.remove(kind, 1)
  expect hold_again(edit stock, job, friday) fails Refusal.too_few
}

test "a job is held again from a new line of the identical part, and from no other" {
  var stock = plain_stock()
  job = released_job(edit stock)
  stock.remove(:wheel, 1)
  stock.add_wheel(Wheel { ..plain_wheel, offset: 44 }, 8, 1)
  expect hold_again(edit stock, job, friday) fails Refusal.too_few
  stock.add_wheel(plain_wheel, 6, 1)
  hold_again(edit stock, job, friday)
  expect stock.wheels.lines.map(line => (line.count, line.held)) == [(8, 0), (6, 4)]
  expect stock.book.jobs[0].terms.total() == 120_000

  // It's still the job that was seen on the old line, but an Undo has to be for the new one.
  fitted = fit_held(edit stock, job, Limits {}, friday)
  expect stock.wheels.lines.map(line => (line.count, line.held)) == [(8, 0), (2, 0)]
  expect undo(edit stock, job, friday) fails MovedOn {}
  undo(edit stock, fitted, friday)
  expect stock.wheels.lines.map(line => (line.count, line.held)) == [(8, 0), (6, 4)]
}

test "a job isn't held again without a plate, or if its plate has a hold" {
  var stock = stock_of([plain_wheel], [plain_tire], count: 8)
  job = released_job(edit stock)
  nameless = sell(edit stock, plain_order(" "), Limits {}, friday)
  undo(edit stock, nameless, friday)
  expect hold_again(edit stock, nameless, friday) fails PlateRefusal.missing
  _ = hold(edit stock, plain_order("ａｂ１２"), Limits {}, friday)
  expect hold_again(edit stock, job, friday) fails PlateRefusal.has_hold(3)
}

// A plain model of one set's jobs, written from the rules in README.md and not from sale.stet.
table Customer | typed: Str | plate: Str {
  nobody       | " "        | ""
  first        | "AB 12"    | "ab12"
  first_again  | "ａｂ１２" | "ab12"
  second       | "CD 34"    | "cd34"
}

type Few = Int where 0 <= it <= 13

type Step =
  | hold(Customer)
  | sell(Customer)
  | fit(Few)
  | release(Few)
  | hold_again(Few)
  | undo(Few)
  | recount(Few)

type Stage = held | fitted_from_hold | fitted_at_once | released
data Entry { plate: Text, stage: Stage }
data Ledger { wheels: Int = 13, entries: List<Entry> = [] }

fn Ledger.held(self) -> Int { 4 * @entries.count(entry => entry.stage is :held) }

fn Ledger.has_hold(self, plate: Str) -> Bool { @entries.has(Entry { plate, stage: :held }) }

fn Ledger.follow(edit self, step: Step) {
  match step {
    :hold(customer) | :sell(customer) => {
      if @wheels - @held() < 4 or @has_hold(customer.plate) or step == :hold(:nobody) { return }
      if step is :sell(_) { @wheels -= 4 }
      stage = if step is :sell(_) { Stage.fitted_at_once } else { :held }
      @entries.push(Entry { plate: customer.plate, stage })
    }
    :fit(pick) | :release(pick) | :undo(pick) => {
      at = pick % @entries.size
      (stage, gain) = match (step, @entries[at].stage) {
        (:fit(_), :held) => (Stage.fitted_from_hold, -4)
        (:release(_), :held) => (Stage.released, 0)
        (:undo(_), :fitted_from_hold) if not @has_hold(@entries[at].plate) => (Stage.held, 4)
        (:undo(_), :fitted_from_hold | :fitted_at_once) => (Stage.released, 4)
        else => return
      }

      @entries[at].stage = stage
      @wheels += gain
    }
    :hold_again(pick) => {
      at = pick % @entries.size
      if @entries[at].stage is not :released or @entries[at].plate == "" { return }
      if @wheels - @held() >= 4 and not @has_hold(@entries[at].plate) { @entries[at].stage = :held }
    }
    :recount(count) => if count >= @held() { @wheels = count }
  }
}

fn take_step(edit stock: Stock, step: Step) {
  jobs = copy stock.book.jobs
  match step {
    :hold(customer) => _ = hold(edit stock, plain_order(customer.typed), Limits {}, friday)
    :sell(customer) => _ = sell(edit stock, plain_order(customer.typed), Limits {}, friday)
    :fit(pick) => _ = fit_held(edit stock, jobs[pick % jobs.size], Limits {}, friday)
    :release(pick) => release(edit stock, jobs[pick % jobs.size], friday)
    :hold_again(pick) => hold_again(edit stock, jobs[pick % jobs.size], friday)
    :undo(pick) => undo(edit stock, jobs[pick % jobs.size], friday)
    :recount(count) => stock.set_count(:wheel, 1, count)
  }
}

test "any run of holds, fittings, releases, Undos and recounts agrees with the model" (
  steps: List<Step>,
) {
  var stock = stock_of([plain_wheel], [plain_tire], count: 999), ledger = Ledger {}
  for step in [Step.recount(13), :hold(:first)] + steps {
    take_step(edit stock, step) catch _ {}
    ledger.follow(step)
    expect stock.wheels.lines[0].count == ledger.wheels
    expect stock.wheels.lines[0].held == ledger.held()
      and stock.tires.lines[0].held == ledger.held()
    expect stock.book.jobs.map(job => job.state.label().lower_ascii())
      == ledger.entries.map(entry => "{entry.stage.name.cut('_').0}")
  }
}
