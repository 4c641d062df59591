// Selling a set. An offer may be older than the saved stock and limits, as it is in a tab that was
// frozen, so it's tried again against those.
import ./fitment { Trial }
import ./limits { Limits }
import ./promises { is_acceptable }
import ./search { Offer }
import ./stock { Line, Refusal, Stock, is_four_fewer }

// The set is in stock, but the limits or its price have changed.
pub data RuledOut {}

// An id may come round again if storage is lost and the clock is set back, so the part has to
// match.
spec fn is_same_part<Part: Equal>(line: Line<Part>, offered: Line<Part>) -> Bool {
  line.id == offered.id and line.part == offered.part
}

spec fn is_still_on_offer(offer: Offer, limits: Limits, stock: Stock) -> Bool {
  any wheel in stock.wheels.lines {
    any tire in stock.tires.lines {
      is_same_part(wheel, offer.trial.wheel)
        and is_same_part(tire, offer.trial.tire)
        and is_acceptable(Trial { car: offer.trial.car, limits, wheel, tire })
    }
  }
}

spec fn has_room<Part: Equal>(lines: [Line<Part>], offered: Line<Part>) -> Bool {
  any line in lines { is_same_part(line, offered) and line.count + 4 <= 999 }
}

spec fn is_one_set_fewer(after: Stock, before: Stock, offer: Offer) -> Bool {
  is_four_fewer(after.wheels.lines, before.wheels.lines, offer.trial.wheel.id)
    and is_four_fewer(after.tires.lines, before.tires.lines, offer.trial.tire.id)
}

fn newest<Part: Equal + Copy + Owned>(lines: [Line<Part>], offered: Line<Part>) -> Line<Part> {
  lines.first_where(line => line.id == offered.id and line.part == offered.part)
    else fail Refusal.not_listed
}

pub fn sell(edit stock: Stock, offer: Offer, limits: Limits) {
  claim succeeds == is_still_on_offer(offer, limits, old stock)
  claim if succeeds {
    is_one_set_fewer(stock, old stock, offer)
  } else {
    identical(stock, old stock)
  }

  wheel = newest(stock.wheels.lines, offer.trial.wheel)
  tire = newest(stock.tires.lines, offer.trial.tire)
  trial = Trial { car: offer.trial.car, limits, wheel, tire }
  if not trial.passes(:in_stock) { fail Refusal.too_few }
  if not trial.fits() { fail RuledOut {} }
  stock.take_set(wheel.id, tire.id)
}

pub fn undo(edit stock: Stock, offer: Offer) {
  claim succeeds
    == (has_room(old stock.wheels.lines, offer.trial.wheel)
      and has_room(old stock.tires.lines, offer.trial.tire))
  claim if succeeds {
    is_one_set_fewer(old stock, stock, offer)
  } else {
    identical(stock, old stock)
  }

  wheel = newest(stock.wheels.lines, offer.trial.wheel)
  tire = newest(stock.tires.lines, offer.trial.tire)
  stock.put_back_set(wheel.id, tire.id)
}

// An Undo that follows a sale at once is never refused, and leaves every line as it was.
pub fn is_undone_exactly(before: Stock, offer: Offer, limits: Limits) -> Bool {
  claim result

  var stock = copy before
  sell(edit stock, offer, limits) catch _ { return true }
  undo(edit stock, offer) catch _ { return false }
  stock.wheels.lines == before.wheels.lines and stock.tires.lines == before.tires.lines
}
