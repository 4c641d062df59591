// Holding and selling a set. An offer or a job may be older than the saved stock and limits, as it
// is in a tab that was frozen, so it's tried again against those.
import time { Date }
import ./book { Fitting, Item, Job, Plate, State, Terms, has_hold, is_same_deal, plate_key }
import ./cars { Model, car_of }
import ./fitment { Trial }
import ./limits { Limits }
import ./promises { is_acceptable, suits_the_car }
import ./search { Offer }
import ./stock { Line, Refusal, Stock }

// The set that a customer has chosen, and the car that it's for.
pub data Order { offer: Offer, model: Model, plate: Plate, placed_at: Moment }

// The set is in stock, but the limits or its price have changed.
pub data RuledOut {}

// The job isn't in the state that it was seen in, or its book has been lost.
pub data MovedOn {}

// An id may come round again if storage is lost and the clock is set back, so the part has to
// match.
spec fn is_same_part<Part: Equal>(line: Line<Part>, offered: Line<Part>) -> Bool {
  line.id == offered.id and line.part == offered.part
}

spec fn is_still_on_offer(order: Order, limits: Limits, stock: Stock) -> Bool {
  any wheel in stock.wheels.lines {
    any tire in stock.tires.lines {
      is_same_part(wheel, order.offer.trial.wheel)
        and is_same_part(tire, order.offer.trial.tire)
        and is_acceptable(Trial { car: car_of(order.model), limits, wheel, tire })
    }
  }
}

spec fn can_be_met(order: Order, limits: Limits, stock: Stock) -> Bool {
  is_still_on_offer(order, limits, stock) and not has_hold(stock.book.jobs, order.plate)
}

spec fn has_saved_price<Part: Equal>(
  item: Item<Part>,
  offered: Line<Part>,
  lines: [Line<Part>],
) -> Bool {
  item.id == offered.id
    and item.part == offered.part
    and any line in lines { is_same_part(line, offered) and line.price == item.price }
}

spec fn is_new_job(job: Job, order: Order, before: Stock, after: Stock) -> Bool {
  after.book.jobs == before.book.jobs + [job]
    and job.terms.plate == order.plate
    and job.terms.model == order.model
    and has_saved_price(job.terms.wheel, order.offer.trial.wheel, before.wheels.lines)
    and has_saved_price(job.terms.tire, order.offer.trial.tire, before.tires.lines)
}

// The book has this in place of the job with its number, and is otherwise the same.
spec fn is_only_change(changed: Job, before: Stock, after: Stock) -> Bool {
  after.book.jobs
    == before.book.jobs.map(job => if job.number == changed.number { changed } else { job })
}

spec fn has_room<Part: Equal>(lines: [Line<Part>], item: Item<Part>) -> Bool {
  any line in lines {
    line.id == item.id and line.part == item.part and line.count + 4 <= 999
  }
}

spec fn line_gains<Part: Equal>(
  before: [Line<Part>],
  after: [Line<Part>],
  id: Int,
  count: Int,
  held: Int,
) -> Bool {
  after.size == before.size and every i, line in before {
    after[i].id == line.id
      and after[i].part == line.part
      and after[i].price == line.price
      and after[i].count == (if line.id == id { line.count + count } else { line.count })
      and after[i].held == (if line.id == id { line.held + held } else { line.held })
  }
}

// The job's two lines each gain this much, and nothing else on the shelves changes.
spec fn lines_gain(job: Job, before: Stock, after: Stock, count: Int, held: Int) -> Bool {
  line_gains(before.wheels.lines, after.wheels.lines, job.terms.wheel.id, count, held)
    and line_gains(before.tires.lines, after.tires.lines, job.terms.tire.id, count, held)
}

spec fn is_same_job(job: Job, seen: Job) -> Bool {
  job.number == seen.number and is_same_deal(job.terms, seen.terms)
}

spec fn is_still_held(seen: Job, stock: Stock) -> Bool {
  any job in stock.book.jobs { is_same_job(job, seen) and job.state is :held }
}

spec fn is_still_released(seen: Job, stock: Stock) -> Bool {
  any job in stock.book.jobs { is_same_job(job, seen) and job.state is :released }
}

spec fn has_four_free<Part: Equal>(lines: [Line<Part>], item: Item<Part>) -> Bool {
  any line in lines { line.part == item.part and line.count >= line.held + 4 }
}

spec fn suits_its_car(terms: Terms, limits: Limits) -> Bool {
  wheel = Line { id: 0, part: terms.wheel.part, count: 0, price: 0 }
  tire = Line { id: 0, part: terms.tire.part, count: 0, price: 0 }
  suits_the_car(Trial { car: car_of(terms.model), limits, wheel, tire })
}

spec fn state_after_undo(job: Job, stock: Stock) -> State {
  was_held = job.state is :fitted(Fitting { was_held: true, .. })
  if was_held and not has_hold(stock.book.jobs, job.terms.plate) { :held } else { :released }
}

fn newest<Part: Equal + Copy + Owned>(lines: [Line<Part>], offered: Line<Part>) -> Line<Part> {
  lines.first_where(line => line.id == offered.id and line.part == offered.part)
    else fail Refusal.not_listed
}

fn terms_for(order: Order, limits: Limits, stock: Stock) -> Terms {
  wheel = newest(stock.wheels.lines, order.offer.trial.wheel)
  tire = newest(stock.tires.lines, order.offer.trial.tire)
  trial = Trial { car: car_of(order.model), limits, wheel, tire }
  if not trial.passes(:in_stock) { fail Refusal.too_few }
  if not trial.passes(:free) { fail Refusal.held }
  if not trial.fits() { fail RuledOut {} }

  Terms {
    agreed_at: order.placed_at,
    plate: order.plate,
    model: order.model,
    wheel: Item { id: wheel.id, part: wheel.part, price: wheel.price },
    tire: Item { id: tire.id, part: tire.part, price: tire.price },
  }
}

pub fn sell(edit stock: Stock, order: Order, limits: Limits, date: Date) -> Job {
  claim succeeds == can_be_met(order, limits, old stock)
  claim if fails { identical(stock, old stock) }
  claim if succeeds { is_new_job(result, order, old stock, stock) }
  claim if succeeds {
    result.state == :fitted(Fitting { limits, was_held: false }) and result.date == date
  }

  claim if succeeds { lines_gain(result, old stock, stock, count: -4, held: 0) }

  terms = terms_for(order, limits, stock)
  stock.add_job(terms, :fitted(Fitting { limits, was_held: false }), date)
}

pub fn hold(edit stock: Stock, order: Order, limits: Limits, date: Date) -> Job {
  claim succeeds == (can_be_met(order, limits, old stock) and not plate_key(order.plate).is_empty())
  claim if fails { identical(stock, old stock) }
  claim if succeeds { is_new_job(result, order, old stock, stock) }
  claim if succeeds { result.state is :held and result.date == date }
  claim if succeeds { lines_gain(result, old stock, stock, count: 0, held: 4) }

  terms = terms_for(order, limits, stock)
  stock.add_job(terms, :held, date)
}

fn still_held(seen: Job, stock: Stock) -> Job {
  job = stock.book.newest(seen) else fail MovedOn {}
  if job.state is not :held { fail MovedOn {} }
  job
}

// Returns the job as it's now saved, since it may have been seen on lines that have been replaced.
pub fn fit_held(edit stock: Stock, seen: Job, limits: Limits, date: Date) -> Job {
  // Nothing that has happened to the shelves can cost a customer the set that's held for them.
  claim succeeds == (is_still_held(seen, old stock) and suits_its_car(seen.terms, limits))
  claim if fails { identical(stock, old stock) }
  claim if succeeds {
    saved = (old stock).book.jobs[seen.number - 1]
    result == Job { ..saved, state: :fitted(Fitting { limits, was_held: true }), date }
      and is_only_change(result, old stock, stock)
      and lines_gain(saved, old stock, stock, count: -4, held: -4)
  }

  job = still_held(seen, stock)
  if not job.terms.trial(limits).fits() { fail RuledOut {} }
  stock.move_job(job.number, :fitted(Fitting { limits, was_held: true }), date)
  stock.book.jobs[job.number - 1]
}

pub fn release(edit stock: Stock, seen: Job, date: Date) {
  claim succeeds == is_still_held(seen, old stock)
  claim if fails { identical(stock, old stock) }
  claim if succeeds {
    saved = (old stock).book.jobs[seen.number - 1]
    is_only_change(Job { ..saved, state: :released, date }, old stock, stock)
      and lines_gain(saved, old stock, stock, count: 0, held: -4)
  }

  job = still_held(seen, stock)
  stock.move_job(job.number, :released, date)
}

// The price has been agreed, and the limits are checked when the job is fitted.
pub fn hold_again(edit stock: Stock, seen: Job, date: Date) {
  claim succeeds
    == (is_still_released(seen, old stock)
      and not plate_key(seen.terms.plate).is_empty()
      and not has_hold(old stock.book.jobs, seen.terms.plate)
      and has_four_free(old stock.wheels.lines, seen.terms.wheel)
      and has_four_free(old stock.tires.lines, seen.terms.tire))
  claim if fails { identical(stock, old stock) }
  claim if succeeds {
    held = stock.book.jobs[seen.number - 1]
    is_same_job(held, seen)
      and held.state is :held
      and held.date == date
      and is_only_change(held, old stock, stock)
  }

  claim if succeeds {
    lines_gain(stock.book.jobs[seen.number - 1], old stock, stock, count: 0, held: 4)
  }

  job = stock.book.newest(seen) else fail MovedOn {}
  if job.state is not :released { fail MovedOn {} }
  stock.book.check_plate(job.terms.plate, :held)
  stock.point_job_at_free_lines(job.number)
  stock.move_job(job.number, :held, date)
}

// The parts go back only to the lines that they were taken from, so those have to match too.
pub fn undo(edit stock: Stock, seen: Job, date: Date) {
  claim succeeds
    == (has_room(old stock.wheels.lines, seen.terms.wheel)
      and has_room(old stock.tires.lines, seen.terms.tire)
      and any job in old stock.book.jobs {
        job.number == seen.number and job.terms == seen.terms and job.state is :fitted(_)
      })

  claim if fails { identical(stock, old stock) }
  claim if succeeds {
    state = state_after_undo((old stock).book.jobs[seen.number - 1], old stock)
    is_only_change(Job { ..seen, state, date }, old stock, stock)
      and lines_gain(seen, old stock, stock, count: 4, held: if state is :held { 4 } else { 0 })
  }

  job = stock.book.newest(seen) else fail MovedOn {}
  if job.terms != seen.terms { fail MovedOn {} }
  :fitted(fitting) = job.state else fail MovedOn {}
  is_held_again = fitting.was_held and stock.book.hold_for(job.terms.plate) is none
  stock.move_job(job.number, if is_held_again { :held } else { :released }, date)
}

// An Undo that follows a sale at once is never refused, and leaves every line as it was.
pub fn is_undone_exactly(before: Stock, order: Order, limits: Limits, date: Date) -> Bool {
  claim result

  var stock = copy before
  job = sell(edit stock, order, limits, date) catch _ { return true }
  undo(edit stock, job, date) catch _ { return false }
  stock.wheels.lines == before.wheels.lines and stock.tires.lines == before.tires.lines
}
