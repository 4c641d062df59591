// Parts with round numbers, for tests to vary one thing at a time.
import time { Date }
import ./book { Fitting, Item, Plate, State, Terms }
import ./limits { Limits }
import ./parts { Tire, Wheel }
import ./stock { Count, Stock }

pub const plain_wheel = Wheel {
  name: "Plain",
  diameter: 16,
  width: 6.5,
  offset: 45,
  bolts: :five_114,
  bore: 64.1,
  max_load: 650,
}

pub const plain_tire = Tire {
  name: "Round",
  width: 205,
  aspect: 55,
  rim_diameter: 16,
  load_index: 91,
  narrowest_rim: 5.5,
  widest_rim: 7.5,
}

pub fn stock_of(wheels: [Wheel], tires: [Tire], count: Count = 4) -> Stock {
  var shelves = Stock()
  for wheel in wheels { shelves.add_wheel(wheel, count, 20_000) }
  for tire in tires { shelves.add_tire(tire, count, 10_000) }
  shelves
}

pub const fitted = State.fitted(Fitting { limits: Limits {}, was_held: false })

pub const friday = Date { year: 2027, month: 1, day: 8 }
pub const saturday = Date { year: 2027, month: 1, day: 9 }

// These are for the first wheel and the first tire of a stock_of the plain parts.
pub fn plain_terms(plate: Plate) -> Terms {
  Terms {
    agreed_at: friday.start_of_day(),
    plate,
    model: :nagare,
    wheel: Item { id: 1, part: plain_wheel, price: 20_000 },
    tire: Item { id: 1, part: plain_tire, price: 10_000 },
  }
}
