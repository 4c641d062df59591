import ./cars { Model, car_of }
import ./limits { Limits }
import ./sample { sample_stock }
import ./search { find_offers }

fn offers_for(model: Model, limits: Limits = Limits {}) -> List<Offer> {
  find_offers(car_of(model), limits, sample_stock())
}

fn prices(offers: [Offer]) -> List<Int> { offers.map(offer => offer.trial.set_price()) }

test "with no pins, each merit has its cheapest winner" {
  expect prices(choose(offers_for(:nagare), [])) == [86_400, 143_200, 211_200]
}

test "a place that no merit needs goes to the next cheapest" {
  offers = offers_for(:nagare, Limits { budget: 150_000 })
  expect prices(choose(offers, [])) == [86_400, 128_000, 143_200]
  expect merits_of(offers[0], offers) == [:lowest_price, :largest_rim]
}

test "no offers make no finalists" {
  expect choose([], [OfferId { wheel: 1, tire: 1 }]).is_empty()
}

test "a pin that no longer fits doesn't use up a place" {
  offers = offers_for(:nagare)
  (a, b, c, gone) = (offers[0].id(), offers[1].id(), offers[2].id(), OfferId { wheel: 1, tire: 1 })
  expect toggle_pin([a, gone, b], c, offers) == [a, b, c]
}

test "after any pinning, the places are full and the pins are among them" (
  model: Model,
  picks: List<u8>,
) {
  offers = offers_for(model)
  var pins = List<OfferId>()
  for pick in picks {
    id = offers[Int(pick) % offers.size].id()
    was_pinned = pins.has(id)
    pins = toggle_pin(pins, id, offers)
    expect pins.has(id) != was_pinned
  }

  chosen = choose(offers, pins).map(offer => offer.id())
  expect chosen.size == 3 and pins.all(pin => chosen.has(pin))
}

test "sticking out isn't closer to flush than being just inside" {
  offers = offers_for(:nagare, Limits { max_projection: 10 })
  expect offers.any(offer => offer.trial.room().projection > 1_00)
  expect prices(choose(offers, [])) == [86_400, 143_200, 211_200]
}
