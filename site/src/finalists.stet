// Choosing the few offers that get drawn.
import ./search { Offer, OfferId }

pub const places = 3

pub table Merit | label: Str {
  lowest_price  | "Lowest price"
  most_flush    | "Closest to flush"
  largest_rim   | "Largest rim"
}

// A lower score is better.
fn score(offer: Offer, merit: Merit) -> Int {
  match merit {
    :lowest_price => offer.trial.set_price()
    :most_flush => offer.trial.room().projection.abs()
    :largest_rim => -offer.trial.wheel.part.diameter
  }
}

// The ways in which no other offer beats this one.
pub fn merits_of(offer: Offer, offers: [Offer]) -> List<Merit> {
  Merit.all.filter(merit => offers.all(other => score(offer, merit) <= score(other, merit)))
}

// The pinned offers get their places first, then the best for each merit, and then the cheapest of
// the rest. They're returned by price, so that pinning a finalist doesn't move it.
pub fn choose(offers: [Offer], pins: [OfferId]) -> List<Offer> {
  by_price = offers.sorted_by(offer => offer.trial.set_price())
  var chosen = by_price.filter(offer => pins.has(offer.id()))
  for merit in Merit.all {
    best = by_price.min_by(offer => score(offer, merit)) else break
    if chosen.all(offer => score(offer, merit) > score(best, merit)) { chosen.push(best) }
  }

  for offer in by_price {
    if chosen.size < places and not chosen.has(offer) { chosen.push(offer) }
  }

  chosen.truncate(places)
  by_price.filter(offer => chosen.has(offer))
}

// A pin that no longer fits is forgotten. If every place is pinned, the oldest pin makes way.
pub fn toggle_pin(pins: [OfferId], id: OfferId, offers: [Offer]) -> List<OfferId> {
  if pins.has(id) { return pins.filter(pin => pin != id) }
  var kept = pins.filter(pin => offers.any(offer => offer.id() == pin))
  if kept.size >= places { _ = kept.remove(0) }
  kept + [id]
}
