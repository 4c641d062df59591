import ./cars { car_of }
import ./helpers { plain_tire, plain_wheel }
import ./stock { Count }

// The Nagare's fender and arch are tighter at the rear, and its strut and load at the front. On
// these parts it has 13.5 mm to the fender, 18.5 mm to the strut and 20.05 mm to the arch.
const plain = Trial {
  car: car_of(:nagare),
  limits: Limits {},
  wheel: Line { id: 1, part: plain_wheel, count: 4, price: 20_000 },
  tire: Line { id: 1, part: plain_tire, count: 4, price: 10_000 },
}

fn with_wheel(part: Wheel) -> Trial { Trial { ..plain, wheel: Line { ..plain.wheel, part } } }
fn with_tire(part: Tire) -> Trial { Trial { ..plain, tire: Line { ..plain.tire, part } } }
fn with_limits(limits: Limits) -> Trial { Trial { ..plain, limits } }

test "each measurement comes from the axle where it's worse" {
  expect plain.fits()
  expect plain.room() == Room {
    projection: -13_50,
    rim_projection: -20_75,
    inner_clearance: 18_50,
    arch_clearance: 20_05,
  }
}

test "a pattern or a diameter that's nearly right is refused" {
  expect with_wheel(Wheel { ..plain_wheel, bolts: :five_115 }).failures() == [:bolt_pattern]
  expect with_wheel(Wheel { ..plain_wheel, bolts: :four_114 }).failures() == [:bolt_pattern]
  expect with_wheel(Wheel { ..plain_wheel, diameter: 17 }).failures() == [:rim_diameter]
}

test "a wheel has to go over the hub and the brakes" {
  expect with_wheel(Wheel { ..plain_wheel, bore: 60.1 }).fits()
  expect with_wheel(Wheel { ..plain_wheel, bore: 60.0 }).failures() == [:hub_and_brakes]
  expect with_wheel(Wheel { ..plain_wheel, diameter: 15 }).failures().has(:hub_and_brakes)
}

test "a rim has to be in the tire's range of widths" {
  expect with_wheel(Wheel { ..plain_wheel, width: 5.5 }).fits()
  expect with_wheel(Wheel { ..plain_wheel, width: 7.5 }).fits()
  expect with_wheel(Wheel { ..plain_wheel, width: 5.0 }).failures() == [:rim_width]
  expect with_wheel(Wheel { ..plain_wheel, width: 8.0 }).failures() == [:rim_width]
}

test "three wheels or three tires aren't a set" {
  expect Trial { ..plain, wheel: Line { ..plain.wheel, count: 3 } }.failures() == [:in_stock]
  expect Trial { ..plain, tire: Line { ..plain.tire, count: 3 } }.failures() == [:in_stock]
}

test "four of each part have to be free, but a part that's simply short isn't called held" {
  (count, held, failures) = each<(Count, Count, List<Check>)>(
    (8, 4, []),
    (7, 4, [:free]),
    (4, 4, [:free]),
    (3, 0, [:in_stock]),
  )
  expect Trial { ..plain, wheel: Line { ..plain.wheel, count, held } }.failures() == failures
  expect Trial { ..plain, tire: Line { ..plain.tire, count, held } }.failures() == failures
}

test "a short wheel on a held tire fails both checks, so it's no near miss" {
  (wheel, tire) = (Line { ..plain.wheel, count: 3 }, Line { ..plain.tire, held: 4 })
  expect Trial { ..plain, wheel, tire }.failures() == [:in_stock, :free]
}

test "the wheel and the tire both have to carry 540 kg plus 5%" {
  expect with_wheel(Wheel { ..plain_wheel, max_load: 567 }).fits()
  expect with_wheel(Wheel { ..plain_wheel, max_load: 566 }).failures() == [:load]
  expect with_tire(Tire { ..plain_tire, load_index: 89 }).fits()
  expect with_tire(Tire { ..plain_tire, load_index: 88 }).failures() == [:load]
}

test "the required load comes from the rear axle when that's heavier, and is rounded up" {
  expect required_load(car_of(:kujira), Limits {}) == 725
}

test "a wheel that clears at one axle only is refused" {
  // An offset of 31 is 2.5 mm inside at the front, and 0.5 mm outside at the rear.
  expect with_wheel(Wheel { ..plain_wheel, offset: 32 }).fits()
  expect with_wheel(Wheel { ..plain_wheel, offset: 31 }).failures() == [:projection]

  // An offset of 59 leaves 4.5 mm at the front strut, and 10.5 mm at the rear.
  expect with_wheel(Wheel { ..plain_wheel, offset: 58 }).fits()
  expect with_wheel(Wheel { ..plain_wheel, offset: 59 }).failures() == [:inner_clearance]

  expect with_limits(Limits { min_arch_clearance: 20 }).fits()
  expect with_limits(Limits { min_arch_clearance: 21 }).failures() == [:arch_clearance]
}

test "a limit above 0 lets the tire stand out, but not the rim" {
  lenient = with_limits(Limits { max_projection: 10 })

  // An offset of 25 puts the rear tire 6.5 mm outside, and its rim 0.75 mm inside. At 24 the rim is
  // 0.25 mm outside at the rear, though it's inside at the front.
  expect Trial { ..lenient, wheel: with_wheel(Wheel { ..plain_wheel, offset: 25 }).wheel }.fits()
  further_out = with_wheel(Wheel { ..plain_wheel, offset: 24 })
  expect Trial { ..lenient, wheel: further_out.wheel }.failures() == [:rim_projection]
  expect further_out.failures() == [:projection, :rim_projection]
}

test "the speedometer may change only so far, either way" {
  // These are 20.5 mm larger and smaller than the original 631.9 mm, which is 3.24%.
  (taller, lower) =
    (with_tire(Tire { ..plain_tire, aspect: 60 }), with_tire(Tire { ..plain_tire, aspect: 50 }))
  expect (taller.speed_change(), plain.speed_change(), lower.speed_change()) == (33, 0, -33)
  expect not taller.passes(:speedometer)
  expect Trial { ..lower, limits: Limits { max_speed_change: 3.2 } }.failures() == [:speedometer]
  expect Trial { ..lower, limits: Limits { max_speed_change: 3.3 } }.fits()
}

test "the budget is for all four wheels and tires" {
  expect with_limits(Limits { budget: 120_000 }).fits()
  expect with_limits(Limits { budget: 119_999 }).failures() == [:budget]
}
