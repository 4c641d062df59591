// The outlines in a cross section, as SVG paths in millimeters. The origin is the center of the
// hub's face, x runs outboard, and up is negative. Only the half above the axle is drawn.
import ./geometry { Assembly, Axle, Length, flange, inch, mm, rolling_diameter }

const flange_height = 17.0

pub fn to_mm(length: Length) -> F64 { F64(length) / F64(mm) }

// The few distances that a wheel and its tire are drawn from.
pub data Outline {
  middle: F64,
  rim_half_width: F64,
  tire_half_width: F64,
  rim_radius: F64,
  tire_radius: F64,
}

pub fn outline_of(assembly: Assembly) -> Outline {
  Outline {
    middle: F64(-assembly.wheel.offset),
    rim_half_width: to_mm(assembly.rim_half_width()),
    tire_half_width: to_mm(assembly.tire_half_width()),
    rim_radius: to_mm(assembly.wheel.diameter * inch / 2),
    tire_radius: to_mm(rolling_diameter(assembly.tire) / 2),
  }
}

pub fn Outline.outer_edge(self) -> F64 { @middle + max(@rim_half_width, @tire_half_width) }

pub fn Outline.inner_edge(self) -> F64 { @middle - max(@rim_half_width, @tire_half_width) }

// How far above the axle the widest point is, which is where the side gaps are marked.
pub fn Outline.widest_radius(self) -> F64 {
  if @rim_half_width > @tire_half_width {
    @rim_radius + flange_height / 2.0
  } else {
    @bulge_radius()
  }
}

fn Outline.bulge_radius(self) -> F64 { @rim_radius + (@tire_radius - @rim_radius) * 0.55 }

fn Outline.bead_half_width(self) -> F64 { @rim_half_width - to_mm(flange) }

fn point(x: F64, radius: F64) -> Text { "{x.to_fixed(2)},{(-radius).to_fixed(2)}" }

fn Outline.at(self, from_middle: F64, radius: F64) -> Text { point(@middle + from_middle, radius) }

// The outside of the tire, from bead to bead. With an inset, it's the air inside.
pub fn Outline.tire(self, inset: F64 = 0.0) -> Text {
  (bead, side) = (@bead_half_width() - inset, @tire_half_width - inset)
  (seat, bulge, tread) = (@rim_radius, @bulge_radius(), @tire_radius - 2.0 * inset)
  (waist, shoulder) = ((seat + bulge) / 2.0, side * 0.72)

  [
    "M {@at(-bead, seat)}",
    "C {@at(-bead, waist)} {@at(-side, waist)} {@at(-side, bulge)}",
    "Q {@at(-side, tread)} {@at(-shoulder, tread)}",
    "L {@at(shoulder, tread)}",
    "Q {@at(side, tread)} {@at(side, bulge)}",
    "C {@at(side, waist)} {@at(bead, waist)} {@at(bead, seat)}",
  ].join(" ")
}

pub fn Outline.grooves(self) -> Text {
  places = [-0.54, -0.18, 0.18, 0.54].map(share => share * @tire_half_width)
  places.map(x => "M {@at(x, @tire_radius)} L {@at(x, @tire_radius - 8.0)}").join(" ")
}

// The rim, with a flange at each end and a well for mounting the tire.
pub fn Outline.rim(self) -> Text {
  (edge, bead, seat) = (@rim_half_width, @bead_half_width(), @rim_radius)
  (lip, well) = (seat + flange_height, seat - 14.0)
  corners = [
    (-edge, lip), (-bead - 5.0, lip), (-bead, seat), (bead * -0.1, seat), (bead * 0.1, well),
    (bead * 0.5, well), (bead * 0.7, seat), (bead, seat), (bead + 5.0, lip), (edge, lip),
    (edge, lip - 7.0), (bead + 5.0, seat - 8.0), (bead * 0.6, well - 8.0), (0.0, well - 8.0),
    (bead * -0.2, seat - 8.0), (-bead - 5.0, seat - 8.0), (-edge, lip - 7.0),
  ]

  "M {corners.map(((x, radius)) => @at(x, radius)).join(" L ")} Z"
}

// A spoke, from the mounting face at x = 0 to the outer end of the rim.
pub fn Outline.spoke(self) -> Text {
  face = @middle + @bead_half_width() + 5.0
  (nose, top) = (face.clamp(12.0, 28.0), @rim_radius - 8.0)

  [
    "M {point(0.0, 32.0)} L {point(nose, 32.0)} L {point(nose, 72.0)}",
    "Q {point(face, top * 0.7)} {point(face, top)}",
    "L {point(face - 24.0, top - 6.0)}",
    "Q {point(face - 16.0, top * 0.65)} {point(0.0, 76.0)} Z",
  ].join(" ")
}

// The body above the wheel. Its underside is the arch's liner, and it ends in the fender's lip.
pub fn body(axle: Axle) -> Text {
  (lip, liner) = (F64(axle.to_fender), F64(axle.to_arch))

  [
    "M {point(-400.0, liner)} L {point(lip - 12.0, liner)}",
    "Q {point(lip - 5.0, liner)} {point(lip - 5.0, liner - 9.0)} L {point(lip, liner - 9.0)}",
    "C {point(lip, liner + 30.0)} {point(lip - 30.0, liner + 30.0)} {point(lip - 40.0, liner + 90.0)}",
    "L {point(-400.0, liner + 90.0)} Z",
  ].join(" ")
}
