// Choosing the few offers that get drawn.
import ./cars { Car }
import ./limits { Limits }
import ./search { Offer, OfferId, find_offers, lists_each_once }
import ./stock { Stock }

pub const places = 3

pub table Merit | label: Str {
  lowest_price  | "Lowest price"
  most_flush    | "Closest to flush"
  largest_rim   | "Largest rim"
}

// A lower score is better.
fn score(offer: Offer, merit: Merit) -> Int {
  match merit {
    :lowest_price => offer.trial.set_price()
    :most_flush => offer.trial.room().projection.abs()
    :largest_rim => -offer.trial.wheel.part.diameter
  }
}

// The ways in which no other offer beats this one.
pub fn merits_of(offer: Offer, offers: [Offer]) -> List<Merit> {
  Merit.all.filter(merit => offers.all(other => score(offer, merit) <= score(other, merit)))
}

// They're returned by price, so that pinning a finalist doesn't move it.
pub fn choose(offers: [Offer], pins: [OfferId]) -> List<Offer> {
  claim every finalist in result { offers.has(finalist) }
  claim every i in 1..result.size {
    result[i - 1].trial.set_price() <= result[i].trial.set_price()
  }

  claim if lists_each_once(offers) { lists_each_once(result) }
  claim if lists_each_once(offers) { result.size == min(3, offers.size) }
  claim if lists_each_once(offers) and pins.size <= 3 { has_the_pinned(result, offers, pins) }

  by_price = offers.sorted_by(offer => offer.trial.set_price())
  chosen = fill_places(by_price, pins)
  finalists = by_price.filter(offer => chosen.has(offer))
  prove if lists_each_once(offers) { finalists.size == chosen.size } by {
    pigeonhole(finalists, offer => offer, chosen)
    pigeonhole(chosen, offer => offer, finalists)
  }

  finalists
}

// What a search finds meets the condition above, so the page never draws a fourth finalist.
pub proof fn draws_three_at_most(car: Car, limits: Limits, stock: Stock, pins: [OfferId]) {
  claim choose(find_offers(car, limits, stock), pins).size <= 3
}

spec fn has_the_pinned(chosen: [Offer], offers: [Offer], pins: [OfferId]) -> Bool {
  every offer in offers {
    if pins.has(offer.id()) { chosen.has(offer) }
  }
}

// The pinned offers get their places first, then the best for each merit, and then the cheapest of
// the rest.
fn fill_places(by_price: [Offer], pins: [OfferId]) -> List<Offer> {
  spec is_distinct = lists_each_once(by_price)
  claim every offer in result { by_price.has(offer) }
  claim if is_distinct { result.all_distinct(offer => offer) }
  claim if is_distinct { result.size == min(3, by_price.size) }
  claim if is_distinct and pins.size <= 3 { has_the_pinned(result, by_price, pins) }

  var chosen = by_price.filter(offer => pins.has(offer.id()))
  spec pinned = chosen
  prove if is_distinct { pinned.size <= pins.size } by {
    pigeonhole(pinned, offer => offer.id(), pins)
  }

  for merit in Merit.all {
    invariant every offer in chosen { by_price.has(offer) }
    invariant if is_distinct { chosen.all_distinct(offer => offer) }

    best = by_price.min_by(offer => score(offer, merit)) else break
    if chosen.all(offer => score(offer, merit) > score(best, merit)) { chosen.push(best) }
  }

  for at, offer in by_price {
    invariant chosen.size >= pinned.size and chosen[..pinned.size] == pinned
    invariant chosen.size >= places or every other in by_price[..at] { chosen.has(other) }

    if chosen.size < places and not chosen.has(offer) { chosen.push(offer) }
  }

  prove if is_distinct { chosen.size <= by_price.size } by {
    pigeonhole(chosen, offer => offer, by_price)
  }

  prove if is_distinct and chosen.size < places { by_price.size <= chosen.size } by {
    pigeonhole(by_price, offer => offer, chosen)
  }

  chosen.truncate(places)
  chosen
}

// A pin that no longer fits is forgotten. If every place is pinned, the oldest pin makes way.
pub fn toggle_pin(pins: [OfferId], id: OfferId, offers: [Offer]) -> List<OfferId> {
  claim result.has(id) != pins.has(id)
  claim every pin in result { pin == id or pins.has(pin) }
  claim if pins.size <= 3 { result.size <= 3 }

  // Unpinning leaves every other pin, even one that isn't on offer just now, and keeps their order.
  claim if pins.has(id) { result == pins.filter(pin => pin != id) }

  // Pinning loses no pin that's on offer, unless three are, and then only the oldest.
  spec on_offer = pins.filter(pin => offers.any(offer => offer.id() == pin))
  claim if not pins.has(id) and on_offer.size < 3 { result == on_offer + [id] }
  claim if not pins.has(id) and on_offer.size == 3 { result == [on_offer[1], on_offer[2], id] }

  if pins.has(id) { return pins.filter(pin => pin != id) }
  var kept = pins.filter(pin => offers.any(offer => offer.id() == pin))
  if kept.size >= places { _ = kept.remove(0) }
  kept + [id]
}
