import ./helpers { plain_tire, plain_wheel }

const axle = Axle { to_fender: 70, to_strut: 160, to_arch: 335, load: 1000 }

fn room_with(wheel: Wheel) -> Room { Assembly { wheel, tire: plain_tire }.room_at(axle) }

test "a 205/55R16 is 631.9 mm across" { expect rolling_diameter(plain_tire) == 631_90 }

test "on its measuring rim, a tire reaches half its width each side of the offset" {
  // Outward, 102.5 - 45 = 57.5 mm. Inward, 102.5 + 45 = 147.5 mm. Upward, 315.95 mm. The
  // flange is 82.55 + 12.7 = 95.25 mm from the middle.
  expect room_with(plain_wheel) == Room {
    projection: -12_50,
    rim_projection: -19_75,
    inner_clearance: 12_50,
    arch_clearance: 19_05,
  }
}

test "a smaller offset moves the wheel out, away from the strut" {
  expect room_with(Wheel { ..plain_wheel, offset: 25 })
    == Room { projection: 7_50, rim_projection: 25, inner_clearance: 32_50, arch_clearance: 19_05 }
}

test "a rim that's half an inch narrower takes 2.5 mm off each sidewall" {
  expect room_with(Wheel { ..plain_wheel, width: 6.0 }) == Room {
    projection: -15_00,
    rim_projection: -26_10,
    inner_clearance: 15_00,
    arch_clearance: 19_05,
  }
}

test "the flange counts when it's outside a stretched tire" {
  // The sidewall is 107.5 mm from the middle, and the flange is 95.25 + 12.7 = 107.95 mm.
  expect room_with(Wheel { ..plain_wheel, width: 7.5 }) == Room {
    projection: -7_05,
    rim_projection: -7_05,
    inner_clearance: 7_05,
    arch_clearance: 19_05,
  }
}

test "a range with no half inch in its middle is measured on the narrower rim" {
  tire = Tire { ..plain_tire, narrowest_rim: 6.0, widest_rim: 7.5 }
  expect Assembly { wheel: plain_wheel, tire }.tire_half_width() == 102_50
}
