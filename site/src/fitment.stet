// The checks that a wheel and a tire have to pass before they're offered for a car.
import ./cars { Car }
import ./geometry { Assembly, Room, mm, rolling_diameter }
import ./limits { Limits }
import ./parts { Tire, Wheel }
import ./promises
import ./stock { Line, set_size }

// These are in the order that a mechanic would try them, with the garage's limits last.
pub type Check =
  | rim_diameter
  | bolt_pattern
  | hub_and_brakes
  | rim_width
  | in_stock
  | free
  | load
  | speedometer
  | projection
  | rim_projection
  | inner_clearance
  | arch_clearance
  | budget

// A wheel and a tire from stock, tried on a car. It may or may not fit.
pub data Trial { car: Car, limits: Limits, wheel: Line<Wheel>, tire: Line<Tire> }

pub fn Trial.assembly(self) -> Assembly { Assembly { wheel: @wheel.part, tire: @tire.part } }

pub fn Trial.set_price(self) -> Int {
  claim result == 4 * @wheel.price + 4 * @tire.price

  set_size * (@wheel.price + @tire.price)
}

// A corner carries only as much as the weaker of its wheel and its tire.
pub fn Trial.rated_load(self) -> Int { min(@wheel.part.max_load, @tire.part.max_load()) }

// Half of the heavier axle's load, plus the reserve, rounded up to a kilogram.
pub fn required_load(car: Car, limits: Limits) -> Int {
  (max(car.front.load, car.rear.load) * (100 + limits.load_reserve) + 199) / 200
}

// The worse of the two axles for each measurement, which needn't be the same axle for them all.
pub fn tightest_room(car: Car, assembly: Assembly) -> Room {
  (front, rear) = (assembly.room_at(car.front), assembly.room_at(car.rear))

  Room {
    projection: max(front.projection, rear.projection),
    rim_projection: max(front.rim_projection, rear.rim_projection),
    inner_clearance: min(front.inner_clearance, rear.inner_clearance),
    arch_clearance: min(front.arch_clearance, rear.arch_clearance),
  }
}

// How much faster the car goes than it did at the same reading on its original tires, in tenths of
// a percent. It's rounded away from zero, so it's within a limit only if the exact change is.
pub fn speed_change(car: Car, tire: Tire) -> Int {
  original = rolling_diameter(car.original.tire)
  growth = rolling_diameter(tire) - original
  tenths = (growth.abs() * 1000 + original - 1) / original
  if growth < 0 { -tenths } else { tenths }
}

pub fn Trial.room(self) -> Room { tightest_room(@car, @assembly()) }

pub fn Trial.speed_change(self) -> Int { speed_change(@car, @tire.part) }

pub fn Trial.passes(self, check: Check) -> Bool {
  (wheel, tire) = (@wheel.part, @tire.part)

  match check {
    :rim_diameter => wheel.diameter == tire.rim_diameter
    :bolt_pattern => wheel.bolts == @car.bolts
    :hub_and_brakes => wheel.bore >= @car.hub_diameter and wheel.diameter >= @car.smallest_rim
    :rim_width => tire.narrowest_rim <= wheel.width <= tire.widest_rim
    :in_stock => min(@wheel.count, @tire.count) >= set_size
    :free => not @wheel.is_spoken_for() and not @tire.is_spoken_for()
    :load => @rated_load() >= required_load(@car, @limits)
    :speedometer => @speed_change().abs() <= @limits.max_speed_change.units
    :projection => @room().projection <= @limits.max_projection * mm
    :rim_projection => @room().rim_projection <= 0
    :inner_clearance => @room().inner_clearance >= @limits.min_inner_clearance * mm
    :arch_clearance => @room().arch_clearance >= @limits.min_arch_clearance * mm
    :budget => if @limits.budget is some(budget) { @set_price() <= budget } else { true }
  }
}

pub fn Trial.fits(self) -> Bool {
  claim result == promises.is_acceptable(self)

  // The check divides and rounds where the promise multiplies, so the two are matched up first.
  prove @passes(:speedometer) == promises.keeps_the_speedometer(self)
  Check.all.all(check => @passes(check))
}

pub fn Trial.failures(self) -> List<Check> { Check.all.filter(check => not @passes(check)) }
