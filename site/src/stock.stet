// The wheels and tires on the garage's shelves, and the jobs that hold or have taken some of them.
import json { Json }
import time { Date }
import ./book { Book, Item, Job, Plate, State, Terms, has_hold, keeps_deals, keeps_terms }
import ./parts { Keyed, Tire, Wheel }
import ./saves { Save, with_save }

pub const set_size = 4
pub const max_count = 999

pub type Count = Int where 0 <= it <= max_count, "A count is from 0 to 999."
pub type Price = Int where 0 <= it <= 999_999, "A price is from ¥0 to ¥999,999."

// Some identical parts, and the price of one in yen, including tax. The count includes those that
// are held for customers.
pub data Line<Part> { id: Int, part: Part, count: Count, price: Price, held: Count = 0 }

// There would be a set of these, if none were held.
pub fn Line.is_spoken_for<Part>(self) -> Bool { @count >= set_size and @count - @held < set_size }

pub type Refusal = already_listed | not_listed | too_few | too_many | held

pub type Shelf<Part> { pub readonly lines: List<Line<Part>> = [], next_id: Int = 1 }
  claim every line in @lines { line.id < @next_id }
  claim every line in @lines { line.held <= line.count }
  // allow(slow-guard): A garage has some hundreds of lines at most, and types each one in.
  claim every later in 0..@lines.size {
    every earlier in 0..later { @lines[earlier].id != @lines[later].id }
  }
  // An id is never used again, so an old pin or an Undo can't come to mean another part.
  claim every method { keeps_ids(old self, self) }
  claim every method {
    if has_no_repeats(old @lines) { has_no_repeats(@lines) }
  }

pub Shelf<Part: Json + Equal> is Json

spec fn keeps_ids<Part>(before: Shelf<Part>, after: Shelf<Part>) -> Bool {
  after.next_id >= before.next_id and every line in after.lines {
    line.id >= before.next_id
      or any was in before.lines { was.id == line.id and identical(was.part, line.part) }
  }
}

spec fn has_no_repeats<Part>(lines: [Line<Part>]) -> Bool {
  every later in 0..lines.size {
    every earlier in 0..later { not identical(lines[earlier].part, lines[later].part) }
  }
}

spec fn is_listed<Part>(lines: [Line<Part>], id: Int) -> Bool {
  any line in lines { line.id == id }
}

// A part gets one line only, so four of a kind can't go unnoticed as two lines of two.
fn Shelf.add<Part: Keyed + Equal + Copy + Owned>(
  edit self,
  part: Part,
  count: Count,
  price: Price,
) {
  claim fails == (any line in old @lines { line.part.key() == part.key() })
  claim if fails { identical(self, old self) }
  claim if succeeds {
    @lines == old @lines + [Line { id: old @next_id, part, count, price }]
  }

  key = part.key()
  if @lines.any(line => line.part.key() == key) { fail Refusal.already_listed }
  @lines.push(Line { id: @next_id, part, count, price })
  @next_id += 1
}

fn Shelf.skip_ids_below<Part>(edit self, first: Int) {
  claim identical(@lines, old @lines) and @next_id >= first

  @next_id = max(@next_id, first)
}

fn Shelf.position_of<Part>(self, id: Int) -> Size {
  @lines.find_where(line => line.id == id) else fail Refusal.not_listed
}

fn Shelf.remove<Part: Equal>(edit self, id: Int) {
  claim succeeds == (any line in old @lines { line.id == id and line.held == 0 })
  claim if fails { identical(self, old self) }
  claim if succeeds { @lines == (old @lines).filter(line => line.id != id) }

  at = @position_of(id)
  if @lines[at].held > 0 { fail Refusal.held }
  _ = @lines.remove(at)
}

fn Shelf.clear<Part>(edit self) {
  claim @lines.is_empty()

  @lines.clear()
}

fn Shelf.set_count<Part: Equal + Copy>(edit self, id: Int, count: Count) {
  claim succeeds == (any line in old @lines { line.id == id and line.held <= count })
  claim if fails { identical(self, old self) }
  claim if succeeds {
    @lines == (old @lines).map(line => if line.id == id { Line { ..line, count } } else { line })
  }

  at = @position_of(id)
  if count < @lines[at].held { fail Refusal.held }
  @lines[at].count = count
}

fn Shelf.set_price<Part: Equal + Copy>(edit self, id: Int, price: Price) {
  claim succeeds == is_listed(old @lines, id)
  claim @lines
    == (old @lines).map(line => if line.id == id { Line { ..line, price } } else { line })

  @lines[@position_of(id)].price = price
}

pub table Kind | plural: Str {
  wheel        | "Wheels"
  tire         | "Tires"
}

// The book is in here so that a job and its change to the shelves are saved in one write.
pub type Stock {
  pub readonly wheels: Shelf<Wheel>,
  pub readonly tires: Shelf<Tire>,
  pub readonly book: Book = Book(),
  pub readonly saves: List<Save> = [],
}
  // No part is promised twice. Each Held job's parts are listed, and have four held for it.
  // allow(slow-guard): It's some hundreds of lines at most, for each job that's held.
  claim every job in @book.jobs {
    if job.state is :held {
      has_item(@wheels.lines, job.terms.wheel) and has_item(@tires.lines, job.terms.tire)
    }
  }
  // allow(slow-guard): As above.
  claim every line in @wheels.lines {
    line.held == 4 * @book.jobs.count(job => job.state is :held and job.terms.wheel.id == line.id)
  }
  // allow(slow-guard): As above.
  claim every line in @tires.lines {
    line.held == 4 * @book.jobs.count(job => job.state is :held and job.terms.tire.id == line.id)
  }
  claim every method except [start_over] { keeps_deals(old @book.jobs, @book.jobs) }
  claim every method except [start_over, point_job_at_free_lines] {
    keeps_terms(old @book.jobs, @book.jobs)
  }

pub Stock is Json

pub fn Stock.new() -> Stock { Stock { wheels: Shelf {}, tires: Shelf {} } }

pub fn Stock.add_wheel(edit self, wheel: Wheel, count: Count, price: Price) {
  @wheels.add(wheel, count, price)
}

pub fn Stock.add_tire(edit self, tire: Tire, count: Count, price: Price) {
  @tires.add(tire, count, price)
}

pub fn Stock.skip_ids_below(edit self, first: Int) {
  @wheels.skip_ids_below(first)
  @tires.skip_ids_below(first)
}

pub fn Stock.record_save(edit self, save: Save) { @saves = with_save(@saves, save) }

pub fn Stock.set_count(edit self, kind: Kind, id: Int, count: Count) {
  match kind {
    :wheel => @wheels.set_count(id, count)
    :tire => @tires.set_count(id, count)
  }
}

pub fn Stock.set_price(edit self, kind: Kind, id: Int, price: Price) {
  match kind {
    :wheel => @wheels.set_price(id, price)
    :tire => @tires.set_price(id, price)
  }
}

pub fn Stock.remove(edit self, kind: Kind, id: Int) {
  match kind {
    :wheel => @wheels.remove(id)
    :tire => @tires.remove(id)
  }
}

// The plates that some of this line is held for.
pub fn Stock.plates_holding(self, kind: Kind, id: Int) -> List<Plate> {
  holds = @book.holds().filter(job => match kind {
    :wheel => job.terms.wheel.id == id
    :tire => job.terms.tire.id == id
  })

  holds.map(job => job.terms.plate)
}

// Releases every hold, and empties the shelves. If this stock is standing in for one that can't be
// read, its book is first replaced by what was rescued from that.
pub fn Stock.start_over(edit self, rescued: Book?, date: Date) {
  spec kept = if rescued is some(it) { it.jobs } else { old @book.jobs }
  claim @wheels.lines.is_empty() and @tires.lines.is_empty()
  claim @book.jobs.size == kept.size and every at, job in kept {
    @book.jobs[at] == (if job.state is :held { Job { ..job, state: :released, date } } else { job })
  }

  if rescued is some(it) { @book = it }
  @book.release_all(date)
  @wheels.clear()
  @tires.clear()
}

// An id may come round again if storage is lost and the clock is set back, so the part has to
// match.
pub fn Line.is_of<Part: Equal>(self, item: Item<Part>) -> Bool {
  @id == item.id and @part == item.part
}

fn has_item<Part: Equal>(lines: [Line<Part>], item: Item<Part>) -> Bool {
  lines.any(line => line.is_of(item))
}

// What the line at this position is to be left with.
data Recount { at: Size, count: Count, held: Count }

fn Shelf.recount_for<Part: Equal>(self, item: Item<Part>, from: State, to: State) -> Recount {
  at = @lines.find_where(line => line.is_of(item)) else fail Refusal.not_listed
  count = @lines[at].count + from.parts_taken() - to.parts_taken()
  held = @lines[at].held - from.parts_held() + to.parts_held()
  if count > max_count { fail Refusal.too_many }
  if count < held { fail Refusal.too_few }
  Recount { at, count, held }
}

fn Shelf.apply<Part>(edit self, recount: Recount) {
  proved require recount.at < @lines.size and recount.held <= recount.count

  @lines[recount.at].count = recount.count
  @lines[recount.at].held = recount.held
}

// Makes a job, and holds or takes its parts, or else changes nothing.
pub fn Stock.add_job(edit self, terms: Terms, state: State, date: Date) -> Job {
  claim if fails { identical(self, old self) }

  // Until now the job has had no parts, like one that's released.
  wheels = @wheels.recount_for(terms.wheel, :released, state)
  tires = @tires.recount_for(terms.tire, :released, state)
  job = @book.add(terms, state, date)
  @wheels.apply(wheels)
  @tires.apply(tires)
  job
}

fn has_free_set<Part: Equal>(line: Line<Part>, part: Part) -> Bool {
  line.part == part and line.count - line.held >= set_size
}

spec fn is_free_on_its_line<Part: Equal>(lines: [Line<Part>], item: Item<Part>) -> Bool {
  any line in lines { line.id == item.id and has_free_set(line, item.part) }
}

fn Shelf.line_with_free_set<Part: Equal>(self, part: Part) -> Int {
  @lines.first_where(line => has_free_set(line, part))?.id else fail Refusal.too_few
}

// Points a Released job at lines that have four of its parts free, or else changes nothing. Its own
// may have been replaced since, as they all are by a restore.
pub fn Stock.point_job_at_free_lines(edit self, number: Int) {
  proved require 1 <= number <= @book.jobs.size
  proved require @book.jobs[number - 1].state is :released
  spec was = old @book.jobs[number - 1]
  claim succeeds
    == ((any line in old @wheels.lines { has_free_set(line, was.terms.wheel.part) })
      and (any line in old @tires.lines { has_free_set(line, was.terms.tire.part) }))
  claim if fails { identical(self, old self) }
  claim identical(@wheels, old @wheels) and identical(@tires, old @tires)
  claim @book.jobs.size == old @book.jobs.size and every at, job in old @book.jobs {
    if at == number - 1 { @book.jobs[at].state == job.state } else { @book.jobs[at] == job }
  }

  claim if succeeds {
    terms = @book.jobs[number - 1].terms
    is_free_on_its_line(@wheels.lines, terms.wheel)
      and is_free_on_its_line(@tires.lines, terms.tire)
  }

  wheel_id = @wheels.line_with_free_set(@book.jobs[number - 1].terms.wheel.part)
  tire_id = @tires.line_with_free_set(@book.jobs[number - 1].terms.tire.part)
  @book.set_lines(number, wheel_id, tire_id)
}

// Changes a job's state, and moves its parts to match, or else changes nothing.
pub fn Stock.move_job(edit self, number: Int, state: State, date: Date) {
  proved require 1 <= number <= @book.jobs.size
  proved require if state is :held { not has_hold(@book.jobs, @book.jobs[number - 1].terms.plate) }
  claim if fails { identical(self, old self) }

  job = @book.jobs[number - 1]
  wheels = @wheels.recount_for(job.terms.wheel, job.state, state)
  tires = @tires.recount_for(job.terms.tire, job.state, state)
  @book.set_state(number, state, date)
  @wheels.apply(wheels)
  @tires.apply(tires)
}
