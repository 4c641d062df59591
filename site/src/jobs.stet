// What the buttons for a job do. Each saves its namesake in sale.stet, and says what came of that.
import locale
import time { Date }
import widgets/dialog
import widgets/toasts
import ./book { Job, Plate, PlateRefusal }
import ./figures { yen }
import ./garage { UnusableLimits }
import ./limits { Limits }
import ./sale { MovedOn, Order, RuledOut }
import ./search { Offer }
import ./shelves { Unsaved }
import ./stock { Refusal, Stock }
import ./turns { in_turn }

// The date for a job that changes state now.
pub fn today() -> Date {
  locale.local_date(Clock.now()) else panic("the browser has no time zone")
}

// Both of these take a turn, and look up the date and any limits only once that has come.
fn save<E>(what: Str, make_change: pure fn(edit Stock, Date) fails E) {
  await in_turn(() => {
    date = today()
    shelves.change(what, it => make_change(edit it, date))
  })
}

fn save_by_limits<E>(
  what: Str,
  make_change: pure fn(edit Stock, Limits, Date) -> Job fails E,
) -> Job {
  await in_turn(() => {
    (limits, date) = (garage.limits_to_sell_by(), today())
    shelves.change(what, it => make_change(edit it, limits, date))
  })
}

fn say_refused(message: Str) { toasts.show(message, kind: :error) }

fn say_held(job: Job) {
  toasts.show(
    "Job {job.number} is held for {job.terms.plate}, at {yen(job.terms.total())}.",
    kind: :success,
  )
}

fn no_longer_held(job: Job) -> Text {
  "Nothing was changed, because job {job.number} is no longer held."
}

fn order_for(offer: Offer, plate: Plate) -> Order {
  Order { offer, model: garage.model, plate, placed_at: Clock.now() }
}

// A refusal of the plate is passed on, so that it can be corrected. Any other is reported here.
fn try_new_job(
  what: Str,
  make_job: pure fn(edit Stock, Limits, Date) -> Job fails PlateRefusal | Refusal | RuledOut,
) -> Job? {
  await save_by_limits(what, make_job) catch problem {
    say_refused(match problem {
      PlateRefusal(why) => fail why
      Refusal(:held) => "That set has just been held for another customer."
      Refusal(_) => "That set has just gone out of stock."
      RuledOut(_) => "That set no longer meets the limits, so it wasn't taken from stock."
      UnusableLimits(why) => why.message()
      Unsaved(why) => why.message()
    })

    return none
  }
}

// These two fail if the plate is at fault.
pub fn hold(offer: Offer, plate: Plate) {
  order = order_for(offer, plate)
  what = "holding a set for {plate}"
  job = await try_new_job(what, (it, limits, date) => sale.hold(edit it, order, limits, date))
  if job is some(held) { say_held(held) }
}

pub fn sell(offer: Offer, plate: Plate) {
  order = order_for(offer, plate)
  what = "fitting {offer.title()}"
  job = await try_new_job(what, (it, limits, date) => sale.sell(edit it, order, limits, date))
  if job is some(fitted) { offer_undo(fitted) }
}

pub action fit_held(job: Job) {
  skip if running for job

  fitted = await save_by_limits(
    "fitting job {job.number}",
    (it, limits, date) => sale.fit_held(edit it, job, limits, date),
  ) catch problem {
    return say_refused(match problem {
      MovedOn(_) | Refusal(_) => no_longer_held(job)
      RuledOut(_) => "That set doesn't meet the current limits, so job {job.number} is still held."
      UnusableLimits(why) => why.message()
      Unsaved(why) => why.message()
    })
  }

  offer_undo(fitted)
}

action offer_undo(job: Job) {
  overlap if running

  if not await toasts.show_with_button(
    "Job {job.number} is fitted. Four wheels and four tires were taken from stock.",
    "Undo",
    kind: :success,
  ) {
    return
  }

  what = "undoing job {job.number}"
  await save(what, (it, date) => sale.undo(edit it, job, date)) catch problem {
    say_refused(match problem {
      Refusal(_) => "The set couldn't be put back, because its stock lines have changed."
      MovedOn(_) => "The set couldn't be put back, because its fitting is no longer in the book."
      Unsaved(why) => why.message()
    })
  }
}

// It asks first, and returns whether the job was released.
pub fn release(job: Job) -> Bool {
  if not await dialog.confirm(
    "Release job {job.number}?",
    detail: "The set that's held for {job.terms.plate} will be free for any customer.",
    accept: "Release",
    is_destructive: true,
  ) {
    return false
  }

  what = "releasing job {job.number}"
  await save(what, (it, date) => sale.release(edit it, job, date)) catch problem {
    say_refused(match problem {
      MovedOn(_) | Refusal(_) => no_longer_held(job)
      Unsaved(why) => why.message()
    })

    return false
  }

  true
}

pub action hold_again(job: Job) {
  skip if running for job

  refused = "Job {job.number} can't be held again"
  what = "holding job {job.number} again"
  await save(what, (it, date) => sale.hold_again(edit it, job, date)) catch problem {
    return say_refused(match problem {
      PlateRefusal(:has_hold(number)) =>
        "{refused}, because its plate already has a set held, as job {number}."
      PlateRefusal(:missing) => "{refused}, because it has no plate."
      Refusal(_) => "{refused}, because fewer than four of its wheels or tires are free in stock."
      MovedOn(_) => "Nothing was changed, because job {job.number} is no longer released."
      Unsaved(why) => why.message()
    })
  }

  say_held(job)
}
