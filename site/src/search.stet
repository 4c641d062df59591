// Searching the stock for the sets that suit a car.
import ./cars { Car }
import ./fitment { Trial }
import ./limits { Limits }
import ./promises { is_acceptable, standard_load }
import ./stock { Stock }

// A trial that has passed. The page lists, draws and sells only these.
pub type Offer { pub readonly trial: Trial }
  claim is_acceptable(@trial)

pub data OfferId { wheel: Int, tire: Int }

pub fn Offer.id(self) -> OfferId { OfferId { wheel: @trial.wheel.id, tire: @trial.tire.id } }

pub fn Offer.title(self) -> Text {
  "{@trial.wheel.part.title()} with {@trial.tire.part.title()}"
}

pub spec fn lists_each_once(offers: [Offer]) -> Bool { offers.all_distinct(offer => offer.id()) }

fn offer_for(trial: Trial) -> Offer? {
  if trial.fits() { Offer { trial } } else { none }
}

// Every wheel with every tire of the same rim size.
pub fn pair_up(car: Car, limits: Limits, stock: Stock) -> List<Trial> {
  claim every wheel in stock.wheels.lines {
    every tire in stock.tires.lines {
      if wheel.part.diameter == tire.part.rim_diameter {
        result.has(Trial { car, limits, wheel, tire })
      }
    }
  }

  claim every trial in result { trial.wheel.part.diameter == trial.tire.part.rim_diameter }
  claim result.all_distinct(trial => (trial.wheel.id, trial.tire.id))

  stock.wheels.lines.flat_map(wheel => {
    tires = stock.tires.lines.filter(tire => tire.part.rim_diameter == wheel.part.diameter)
    tires.map(tire => Trial { car, limits, wheel, tire })
  })
}

pub fn find_offers(car: Car, limits: Limits, stock: Stock) -> List<Offer> {
  // Each offer is for this car and these limits, and is made of lines that are in stock.
  claim every offer in result {
    offer.trial.car == car
      and offer.trial.limits == limits
      and stock.wheels.lines.has(offer.trial.wheel)
      and stock.tires.lines.has(offer.trial.tire)
  }

  // No acceptable set is missed.
  claim every wheel in stock.wheels.lines {
    every tire in stock.tires.lines {
      if is_acceptable(Trial { car, limits, wheel, tire }) {
        any offer in result { offer.trial == Trial { car, limits, wheel, tire } }
      }
    }
  }

  claim lists_each_once(result)

  pair_up(car, limits, stock).filter_map(offer_for)
}

// Whatever limits are entered, the customer never leaves on a set that rubs, that's overloaded,
// that sticks out by more than 10 mm, or that has any of its rim outside the bodywork.
pub proof fn does_no_harm(offer: Offer) {
  spec trial = offer.trial
  claim every axle in [trial.car.front, trial.car.rear] {
    room = trial.assembly().room_at(axle)
    room.inner_clearance >= 0 and room.arch_clearance >= 0 and room.projection <= 10_00
  }

  claim every axle in [trial.car.front, trial.car.rear] {
    2 * trial.wheel.part.max_load >= axle.load
      and 2 * standard_load(trial.tire.part.load_index) >= axle.load
  }

  claim every axle in [trial.car.front, trial.car.rear] {
    trial.assembly().rim_half_width() - 100 * trial.wheel.part.offset <= 100 * axle.to_fender
  }
}
