import ./cars { car_of }
import ./helpers { plain_tire, plain_wheel, stock_of }
import ./parts { Tire, Wheel }

const wheels = [
  plain_wheel,
  Wheel { ..plain_wheel, diameter: 17, width: 7.0 },
  Wheel { ..plain_wheel, offset: 20 },
]

const tires = [Tire { ..plain_tire, aspect: 50, rim_diameter: 17 }, plain_tire]

fn ids_found(stock: Stock) -> List<(Int, Int)> {
  find_offers(car_of(:nagare), Limits {}, stock).map(offer => (offer.id().wheel, offer.id().tire))
}

test "wheels are paired with the tires of their own rim size, and those that fit are offered" {
  stock = stock_of(wheels, tires)
  expect pair_up(car_of(:nagare), Limits {}, stock).size == 3
  expect ids_found(stock) == [(1, 2), (2, 1)]
}

test "an empty shelf or a short one offers nothing" {
  expect ids_found(stock_of(wheels, [])) == []
  expect ids_found(stock_of(wheels, tires, count: 3)) == []
}
