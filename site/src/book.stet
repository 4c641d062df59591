// The book of jobs, which has every set that's been held or fitted.
import json { Json }
import time { Date }
import unicode
import ./cars { Model, car_of }
import ./fitment { Trial }
import ./limits { Limits }
import ./parts { Tire, Wheel, name_key }
import ./stock { Line, Price, set_size }

pub const longest_plate = 20

// It's blank for a set that was fitted without one.
pub type Plate = Text where it.char_count() <= longest_plate

// Plates are compared and searched by this, which is empty if there's no plate. It's a name's key,
// without dashes, middle dots or anything invisible.
pub fn plate_key(plate: Str) -> Text {
  var key = ""
  for c in name_key(plate).chars {
    if not is_filler(c) { key.push_char(c) }
  }

  // A kana and its voicing mark may have had one between them.
  unicode.nfc(key)
}

fn is_filler(c: Char) -> Bool {
  if c is '!'..='~' { return c == '-' }

  // Unicode doesn't class these dashes as such. The last character is a blank in braille.
  c is '−' | 'ー' | '⁃' | '⁓' | '˗' | '─' | '━' | '・' | '·' | '•' | '‧' | '∙' | '⋅' | '\u{2800}'
    or unicode.category(c) is :dash_punctuation | :control | :format
    or unicode.is_default_ignorable(c)
}

// Four of a part, from the stock line with this id, and the price of one when the job was made. The
// id changes only if the job is held again from a line that has replaced that one.
pub data Item<Part> { id: Int, part: Part, price: Price }

// What was agreed with the customer. The time tells two jobs apart if a book is lost, and a new one
// reaches the same number.
pub data Terms {
  agreed_at: Moment,
  plate: Plate,
  model: Model,
  wheel: Item<Wheel>,
  tire: Item<Tire>,
}

pub fn Terms.total(self) -> Int {
  claim result == 4 * @wheel.price + 4 * @tire.price

  set_size * (@wheel.price + @tire.price)
}

// Whether these are the same agreement, whichever stock lines its parts come from.
pub spec fn is_same_deal(a: Terms, b: Terms) -> Bool {
  a.agreed_at == b.agreed_at
    and a.plate == b.plate
    and a.model == b.model
    and a.wheel.part == b.wheel.part
    and a.wheel.price == b.wheel.price
    and a.tire.part == b.tire.part
    and a.tire.price == b.tire.price
}

fn Terms.on_lines(self, wheel_id: Int, tire_id: Int) -> Terms {
  Terms { ..self, wheel: Item { ..@wheel, id: wheel_id }, tire: Item { ..@tire, id: tire_id } }
}

fn Item.as_line<Part: Copy + Owned>(self) -> Line<Part> {
  Line { id: @id, part: @part, count: set_size, price: @price }
}

// The job's own parts, tried on its own car. The price has been agreed, so no budget applies.
pub fn Terms.trial(self, limits: Limits) -> Trial {
  Trial {
    car: car_of(@model),
    limits: Limits { ..limits, budget: none },
    wheel: @wheel.as_line(),
    tire: @tire.as_line(),
  }
}

pub data Fitting { limits: Limits, was_held: Bool }
pub type State = held | fitted(Fitting) | released

pub fn State.label(self) -> Str {
  match self {
    :held => "Held"
    :fitted(_) => "Fitted"
    :released => "Released"
  }
}

// How many wheels, and how many tires, a job in this state is holding or has taken.
pub fn State.parts_held(self) -> Int {
  if self is :held { set_size } else { 0 }
}

pub fn State.parts_taken(self) -> Int {
  if self is :fitted(_) { set_size } else { 0 }
}

// The date is that of the last change of state.
pub data Job { number: Int, terms: Terms, state: State, date: Date }

pub type PlateRefusal = missing | has_hold(job_number: Int)

pub type Book { pub readonly jobs: List<Job> = [] }
  claim every at, job in @jobs { job.number == at + 1 }
  // No job is ever removed, and none has its plate, its model, its parts or its prices changed.
  claim every method { keeps_deals(old @jobs, @jobs) }
  claim every method except [set_lines] { keeps_terms(old @jobs, @jobs) }
  claim every method { adds_no_second_hold(old @jobs, @jobs) }

pub Book is Json

pub spec fn keeps_deals(before: [Job], after: [Job]) -> Bool {
  after.size >= before.size and every at, job in before {
    after[at].number == job.number and is_same_deal(after[at].terms, job.terms)
  }
}

// The jobs also keep their stock lines.
pub spec fn keeps_terms(before: [Job], after: [Job]) -> Bool {
  after.size >= before.size and every at, job in before {
    after[at].number == job.number and after[at].terms == job.terms
  }
}

// Two jobs that have no plate aren't for the same car.
spec fn is_same_car(a: Str, b: Str) -> Bool {
  plate_key(a) == plate_key(b) and not plate_key(b).is_empty()
}

pub spec fn has_hold(jobs: [Job], plate: Str) -> Bool {
  any job in jobs { job.state is :held and is_same_car(job.terms.plate, plate) }
}

// A saved book may already have two holds for a car, but no change makes another such pair.
spec fn adds_no_second_hold(before: [Job], after: [Job]) -> Bool {
  every later in 0..after.size {
    every earlier in 0..later {
      if after[earlier].state is :held
          and after[later].state is :held
          and is_same_car(after[earlier].terms.plate, after[later].terms.plate) {
        later < before.size and before[earlier].state is :held and before[later].state is :held
      }
    }
  }
}

pub fn Book.new() -> Book { Book {} }

pub fn Book.holds(self) -> List<Job> { @jobs.filter(job => job.state is :held) }

pub fn Book.hold_for(self, plate: Str) -> Job? {
  claim (result is not none) == has_hold(@jobs, plate)

  key = plate_key(plate)
  if key.is_empty() { return none }
  @jobs.first_where(job => job.state is :held and plate_key(job.terms.plate) == key)
}

// How a job that was seen earlier stands now. It's none if that job was in another book.
pub fn Book.newest(self, seen: Job) -> Job? {
  @jobs.first_where(
    job => job.number == seen.number
      and job.terms == seen.terms.on_lines(job.terms.wheel.id, job.terms.tire.id)
  )
}

// Fails unless a job for this plate may be held, or fitted without a hold.
pub fn Book.check_plate(self, plate: Plate, state: State) {
  if state is :held and plate_key(plate).is_empty() { fail PlateRefusal.missing }
  if @hold_for(plate) is some(hold) { fail PlateRefusal.has_hold(hold.number) }
}

pub fn Book.add(edit self, terms: Terms, state: State, date: Date) -> Job {
  claim fails
    == (has_hold(old @jobs, terms.plate) or (state is :held and plate_key(terms.plate).is_empty()))
  claim if fails { identical(self, old self) }
  claim if succeeds {
    result == Job { number: @jobs.size, terms, state, date } and @jobs == old @jobs + [result]
  }

  @check_plate(terms.plate, state)
  job = Job { number: @jobs.size + 1, terms, state, date }
  @jobs.push(job)
  job
}

pub fn Book.set_state(edit self, number: Int, state: State, date: Date) {
  proved require 1 <= number <= @jobs.size
  proved require if state is :held { not has_hold(@jobs, @jobs[number - 1].terms.plate) }
  claim @jobs
    == (old @jobs).map(job => if job.number == number { Job { ..job, state, date } } else { job })

  @jobs[number - 1].state = state
  @jobs[number - 1].date = date
}

pub fn Book.set_lines(edit self, number: Int, wheel_id: Int, tire_id: Int) {
  proved require 1 <= number <= @jobs.size

  @jobs[number - 1].terms.wheel.id = wheel_id
  @jobs[number - 1].terms.tire.id = tire_id
}

pub fn Book.release_all(edit self, date: Date) {
  claim every at, job in old @jobs {
    @jobs[at] == (if job.state is :held { Job { ..job, state: :released, date } } else { job })
  }

  for edit job in @jobs {
    if job.state is :held { (job.state, job.date) = (:released, date) }
  }
}
