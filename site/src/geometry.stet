// The shape of a tire on a wheel, and the room that it leaves in an arch.
import ./parts { Tire, Wheel }

// A length in hundredths of a millimeter. Every catalog size comes to a whole number of these, so
// no fit is ever decided by rounding.
pub type Length = Int

pub const mm = 100
pub const inch = 2540

// A rim's stated width is between its flanges, and each flange adds half an inch.
pub const flange = 1270

pub type Millimeters = Int where 0 <= it <= 1000
pub type AxleLoad = Int where 100 <= it <= 3000

// The room in one wheel arch, and the weight on its axle.
pub data Axle {
  // From the hub's face out to the lip of the fender.
  to_fender: Millimeters,
  // From the hub's face in to the suspension.
  to_strut: Millimeters,
  // From the hub's center up to the arch's liner, with the suspension fully compressed.
  to_arch: Millimeters,
  // The most that both wheels carry together, in kilograms.
  load: AxleLoad,
}

pub data Assembly { wheel: Wheel, tire: Tire }

// A projection is positive when something sticks out, and a clearance is negative when it rubs.
pub data Room {
  // Of the tire or the rim, whichever is further out.
  projection: Length,
  rim_projection: Length,
  inner_clearance: Length,
  arch_clearance: Length,
}

pub fn rolling_diameter(tire: Tire) -> Length {
  sidewall = tire.width * tire.aspect
  tire.rim_diameter * inch + 2 * sidewall
}

// From the middle of the rim to the outside of a flange.
pub fn Assembly.rim_half_width(self) -> Length { @wheel.width.units * inch / 20 + flange }

// From the middle of the rim to the bulge of a sidewall. A tire has its stated width on the rim in
// the middle of its range, rounded down to a half inch, and gains 5 mm for each half inch more.
pub fn Assembly.tire_half_width(self) -> Length {
  measuring_rim = (@tire.narrowest_rim.units + @tire.widest_rim.units) / 10 * 5
  (@tire.width + @wheel.width.units - measuring_rim) * mm / 2
}

// The sidewall is usually the widest part, but a stretched tire leaves the flange outside it.
pub fn Assembly.half_width(self) -> Length { max(@rim_half_width(), @tire_half_width()) }

pub fn Assembly.room_at(self, axle: Axle) -> Room {
  outer_edge = @half_width() - @wheel.offset * mm
  outer_flange = @rim_half_width() - @wheel.offset * mm
  inner_edge = @half_width() + @wheel.offset * mm

  Room {
    projection: outer_edge - axle.to_fender * mm,
    rim_projection: outer_flange - axle.to_fender * mm,
    inner_clearance: axle.to_strut * mm - inner_edge,
    arch_clearance: axle.to_arch * mm - rolling_diameter(@tire) / 2,
  }
}
