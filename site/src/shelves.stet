// The stock, which is saved in the browser and shared by every tab. Each change is made to the
// newest saved stock, so a tab that's behind can't sell a set that has already gone.
import json { Json }
import locale
import storage
import time { Date }
import widgets/dialog
import widgets/toasts
import ./book { Book, Job, Plate, PlateRefusal }
import ./figures { yen }
import ./limits { Limits }
import ./parts { Tire, Wheel }
import ./sample { sample_stock }
import ./sale { Order }
import ./saves { Save, is_overwritten }
import ./stock { Count, Kind, Price, Refusal, Stock, set_size }
import ./turns { in_turn }

const stock_key = "stock"

live saved = storage.slot(stock_key, sample_stock(), on.outside_change: report_lost_changes())

// This tab's latest saves, and what each was for, in words for a message.
data OwnSave { save: Save, what: Text }

var own_saves: List<OwnSave> = []

// A slot whose text can no longer be read keeps the last value that it had, which may be behind.
pub live stock = if @is_unreadable { sample_stock() } else { @saved.value }
pub live is_unreadable = @saved.is_unreadable

pub fn read_again() { @saved.read_again() }

pub type Unsaved = unreadable | no_room | failed

pub fn Unsaved.message(self) -> Str {
  match self {
    :unreadable => "Nothing was changed, because the saved stock can't be read. Restore the sample stock to replace it."
    :no_room => "Nothing was changed. The stock couldn't be saved, because this browser's storage is full or turned off."
    :failed => "That change couldn't be saved, so it doesn't count. Reload the page, and try again."
  }
}

// A shelf's count of ids is lost if the saved stock is, but other tabs and their pins still hold
// the old ids. So new ones are taken from the clock.
fn change_at<R: Owned, E>(
  this_save: Save,
  edit stock: Stock,
  make_change: pure fn(edit Stock) -> R fails E,
) -> R {
  stock.skip_ids_below(this_save.at.ms())
  stock.record_save(this_save)
  make_change(edit stock)
}

fn has_room_for(stock: Stock) -> Bool {
  Storage.set(:local, "stock.trial", json.encode(stock))
    and Storage.set(:local, "stock.trial", none)
}

// A slot that fails to save keeps the change and stops hearing the other tabs, so it would go on
// selling sets that they have sold. That can't be undone, so the room is tried first. It can still
// fail, as in a tab that's older than the page's latest release, and then takes no more changes.
fn save<R: Owned, E>(what: Str, make_change: pure fn(edit Stock) -> R fails E) -> R {
  if @saved.has_failed { fail Unsaved.failed }
  @saved.read_again()
  this_save = Save { at: Clock.now(), mark: Random.below(1 << 50) }
  var changed = copy @stock
  _ = change_at(this_save, edit changed, make_change)
  if not has_room_for(changed) { fail Unsaved.no_room }
  outcome = @saved.change(it => change_at(this_save, edit it, make_change))
  if @saved.has_failed { fail Unsaved.failed }
  @own_saves.retain(own => own.save.is_near(this_save))
  @own_saves.push(OwnSave { save: this_save, what })
  outcome
}

fn report_lost_changes() {
  // A stock that's gone or damaged wasn't saved over by another window.
  if @is_unreadable or @saved.found is none { @own_saves.clear() }
  lost = @own_saves.filter(own => is_overwritten(own.save, @stock.saves))
  if lost.is_empty() { return }
  @own_saves.retain(own => not lost.has(own))
  changes = Set.of(lost.map(own => own.what)).keys().join(", and ")
  toasts.show(
    "Another window saved at the same moment, so your change wasn't kept: {changes}. Check it, and try again.",
    kind: :error,
    duration: 0s,
  )
}

// Every change goes through here, apart from restoring the sample. The page shows the sample in
// place of a stock that it can't read, and mustn't save that unasked.
fn change_stock<R: Owned, E>(what: Str, make_change: pure fn(edit Stock) -> R fails E) -> R {
  @saved.read_again()
  if @is_unreadable { fail Unsaved.unreadable }
  save(what, make_change)
}

fn say_refused(message: Str) { toasts.show(message, kind: :error) }

fn today() -> Date {
  locale.local_date(Clock.now()) else panic("the browser has no time zone")
}

fn take_out(order: Order, limits: Limits) -> Job {
  date = today()
  change_stock("fitting {order.offer.title()}", it => sale.sell(edit it, order, limits, date))
}

fn put_back(job: Job) {
  date = today()
  change_stock("undoing job {job.number}", it => sale.undo(edit it, job, date))
}

fn set_aside(order: Order, limits: Limits) -> Job {
  date = today()
  change_stock("holding a set for {order.plate}", it => sale.hold(edit it, order, limits, date))
}

fn take_held(job: Job, limits: Limits) -> Job {
  date = today()
  change_stock("fitting job {job.number}", it => sale.fit_held(edit it, job, limits, date))
}

fn set_aside_again(job: Job) {
  date = today()
  change_stock("holding job {job.number} again", it => sale.hold_again(edit it, job, date))
}

fn release_job(job: Job) {
  date = today()
  change_stock("releasing job {job.number}", it => sale.release(edit it, job, date))
}

// This fails if the plate is at fault, so that it can be corrected. It reports any other refusal.
fn try_new_job(
  make_job: fn() -> Job fails PlateRefusal | Refusal | sale.RuledOut | Unsaved,
) -> Job? {
  make_job() catch problem {
    say_refused(match problem {
      PlateRefusal(why) => fail why
      Refusal(:held) => "That set has just been held for another customer."
      Refusal(_) => "That set has just gone out of stock."
      sale.RuledOut(_) => "That set no longer meets the limits, so it wasn't taken from stock."
      Unsaved(why) => why.message()
    })

    return none
  }
}

fn say_held(job: Job) {
  toasts.show(
    "Job {job.number} is held for {job.terms.plate}, at {yen(job.terms.total())}.",
    kind: :success,
  )
}

pub fn hold_set(order: Order, limits: Limits) {
  job = try_new_job(() => set_aside(order, limits)) else return
  say_held(job)
}

pub action hold_again(job: Job) {
  skip if running for job

  refused = "Job {job.number} can't be held again"
  await in_turn(() => set_aside_again(job)) catch problem {
    say_refused(match problem {
      PlateRefusal(:has_hold(number)) =>
        "{refused}, because its plate already has a set held, as job {number}."
      PlateRefusal(:missing) => "{refused}, because it has no plate."
      Refusal(_) => "{refused}, because fewer than four of its wheels or tires are free in stock."
      sale.MovedOn(_) => "Nothing was changed, because job {job.number} is no longer released."
      Unsaved(why) => why.message()
    })

    return
  }

  say_held(job)
}

pub fn fit_set(order: Order, limits: Limits) {
  job = try_new_job(() => take_out(order, limits)) else return
  offer_undo(job)
}

fn no_longer_held(job: Job) -> Text {
  "Nothing was changed, because job {job.number} is no longer held."
}

pub fn fit_job(job: Job, limits: Limits) {
  fitted = take_held(job, limits) catch problem {
    say_refused(match problem {
      sale.MovedOn(_) | Refusal(_) => no_longer_held(job)
      sale.RuledOut(_) =>
        "That set doesn't meet the current limits, so job {job.number} is still held."
      Unsaved(why) => why.message()
    })

    return
  }

  offer_undo(fitted)
}

// Returns whether the job was released.
pub fn ask_to_release(job: Job) -> Bool {
  if not await dialog.confirm(
    "Release job {job.number}?",
    detail: "The set that's held for {job.terms.plate} will be free for any customer.",
    accept: "Release",
    is_destructive: true,
  ) {
    return false
  }

  await in_turn(() => release_job(job)) catch problem {
    say_refused(match problem {
      sale.MovedOn(_) | Refusal(_) => no_longer_held(job)
      Unsaved(why) => why.message()
    })

    return false
  }

  true
}

action offer_undo(job: Job) {
  overlap if running

  if not await toasts.show_with_button(
    "Job {job.number} is fitted. Four wheels and four tires were taken from stock.",
    "Undo",
    kind: :success,
  ) {
    return
  }

  await in_turn(() => put_back(job)) catch problem {
    say_refused(match problem {
      Refusal(_) => "The set couldn't be put back, because its stock lines have changed."
      sale.MovedOn(_) =>
        "The set couldn't be put back, because its fitting is no longer in the book."
      Unsaved(why) => why.message()
    })
  }
}

fn why_held(plates: [Plate]) -> Text {
  "Nothing was changed, because {set_size * plates.size} of these are held for {plates.join(", ")}."
}

fn change_line(kind: Kind, id: Int, what: Str, make_change: pure fn(edit Stock) fails Refusal) {
  await in_turn(() => change_stock(what, make_change)) catch problem {
    say_refused(match problem {
      Refusal(:held) => why_held(@stock.plates_holding(kind, id))
      Refusal(_) => "That line has been removed in another tab."
      Unsaved(why) => why.message()
    })
  }
}

pub action set_count(kind: Kind, id: Int, title: Text, count: Count) {
  queue if running

  await change_line(kind, id, "the count of {title}", it => it.set_count(kind, id, count))
}

pub action set_price(kind: Kind, id: Int, title: Text, price: Price) {
  queue if running

  await change_line(kind, id, "the price of {title}", it => it.set_price(kind, id, price))
}

pub action remove(kind: Kind, id: Int, title: Text) {
  skip if running

  if await dialog.confirm("Remove {title}?", accept: "Remove", is_destructive: true) {
    await remove_line(kind, id, title)
  }
}

fn remove_line(kind: Kind, id: Int, title: Str) {
  await change_line(kind, id, "removing {title}", it => it.remove(kind, id))
}

// These two fail if the part is already listed, or the change can't be saved.
pub fn add_wheel(wheel: Wheel, count: Count, price: Price) {
  what = "adding {wheel.name} {wheel.marking()}"
  await in_turn(() => change_stock(what, it => it.add_wheel(wheel, count, price)))
}

pub fn add_tire(tire: Tire, count: Count, price: Price) {
  what = "adding {tire.name} {tire.marking()}"
  await in_turn(() => change_stock(what, it => it.add_tire(tire, count, price)))
}

// The saved stock without its shelves.
data BookAlone { book: Book = Book() }
BookAlone is Json

// The newest saved book, which may be readable even if the shelves beside it aren't.
fn readable_book() -> Book? {
  @saved.read_again()
  if not @is_unreadable { return @stock.book }
  json.try_decode<BookAlone>(try Storage.get(:local, stock_key))?.book
}

fn what_restoring_does(holds: List<Job>?) -> Text {
  to_the_book = match holds {
    some([]) => "No set is held, and the book of jobs is kept."
    some(jobs) =>
      "{jobs.size.with_noun("hold", "holds")} will be released, and the book of jobs is kept."
    none =>
      "The book of jobs can't be read, so any holds are lost with it, and a new one is started."
  }

  "This replaces every wheel and tire, including those that you've added. {to_the_book}"
}

pub action restore_sample() {
  skip if running

  // Another tab may hold a set while the question is open, and then the yes wasn't about that one.
  loop {
    holds = readable_book()?.holds()
    if not await dialog.confirm(
      "Restore the sample stock?",
      detail: what_restoring_does(holds),
      accept: "Restore",
      is_destructive: true,
    ) {
      return
    }

    is_done = await in_turn(() => {
      if readable_book()?.holds() != holds { return false }
      replace_with_sample()
      true
    })

    if is_done { return }
  }
}

fn replace_with_sample() {
  date = today()
  rescued = if @is_unreadable { some(readable_book() else Book()) } else { none }
  save("restoring the sample stock", it => {
    it.clear(rescued, date)
    sample.fill(edit it)
  }) catch why {
    say_refused(why.message())
  }
}
