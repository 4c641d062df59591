// Wheels and tires, as their makers describe them. The ranges are those of passenger cars.
import unicode
import ./promises

pub table BoltPattern | label: Str {
  four_100            | "4×100"
  four_114            | "4×114.3"
  five_100            | "5×100"
  five_112            | "5×112"
  five_114            | "5×114.3"
  five_115            | "5×115"
  five_120            | "5×120"
}

pub type Tenths = Decimal(1)

pub type Name = Text where not unicode.trim(it).is_empty(), "Enter the brand and model."
pub type RimDiameter = Int where 12 <= it <= 22, "A rim's diameter is from 12 to 22 inches."
pub type RimWidth = Tenths where 3.5 <= it <= 13.0, "A rim's width is from 3.5 to 13 inches."
pub type Offset = Int where -60 <= it <= 80, "An offset is from -60 to 80 mm."
pub type Bore = Tenths where 50.0 <= it <= 120.0, "A center bore is from 50 to 120 mm."
pub type WheelLoad = Int where 200 <= it <= 1500, "A wheel's rating is from 200 to 1,500 kg."

pub data Wheel {
  name: Name,
  diameter: RimDiameter,
  width: RimWidth,
  // How far the mounting face is outboard of the rim's middle. A larger offset tucks the wheel in.
  offset: Offset,
  bolts: BoltPattern,
  bore: Bore,
  max_load: WheelLoad,
}

pub type TireWidth = Int where 125 <= it <= 355, "A tire's width is from 125 to 355 mm."
pub type Aspect = Int where 25 <= it <= 85, "An aspect ratio is from 25 to 85."
pub type LoadIndex = Int where 60 <= it <= 119, "A load index is from 60 to 119."

pub data Tire {
  name: Name,
  width: TireWidth,
  // The sidewall's height, as a percentage of the width.
  aspect: Aspect,
  rim_diameter: RimDiameter,
  load_index: LoadIndex,
  // The maker approves the tire for rims from the narrowest to the widest.
  narrowest_rim: RimWidth,
  widest_rim: RimWidth,
}

// Two parts are of one kind if their keys are equal.
pub trait Keyed { key(self) -> Self }

pub Wheel is Keyed {
  fn key(self) -> Wheel { Wheel { ..self, name: name_key(@name) } }
}

pub Tire is Keyed {
  fn key(self) -> Tire { Tire { ..self, name: name_key(@name) } }
}

// Case and spaces don't count, and nor does the width of a letter or a kana.
pub fn name_key(name: Str) -> Text { unicode.words(unicode.name_key(unicode.nfkc(name))).join("") }

// The standard load for each index in kilograms, in rows of ten from index 60.
const load_by_index: [u16] = [
  250, 257, 265, 272, 280, 290, 300, 307, 315, 325,
  335, 345, 355, 365, 375, 387, 400, 412, 425, 437,
  450, 462, 475, 487, 500, 515, 530, 545, 560, 580,
  600, 615, 630, 650, 670, 690, 710, 730, 750, 775,
  800, 825, 850, 875, 900, 925, 950, 975, 1000, 1030,
  1060, 1090, 1120, 1150, 1180, 1215, 1250, 1285, 1320, 1360,
]

// The most that the tire may carry, in kilograms.
pub fn Tire.max_load(self) -> Int {
  claim result == promises.standard_load(@load_index)

  Int(load_by_index[@load_index - 60])
}

// The size as it's stamped on a wheel, such as "17×7.5J +45".
pub fn Wheel.marking(self) -> Text {
  sign = if @offset < 0 { "−" } else { "+" }
  "{@diameter}×{@width}J {sign}{@offset.abs()}"
}

pub fn Wheel.title(self) -> Text { "{@name} {@marking()}" }

// The other ways that people write the size, for a search to match. A keyboard has no × or −.
pub fn Wheel.spellings(self) -> Text {
  short_width = "{@width}".replace(".0", "")
  "{@diameter}x{@width}J {@diameter}x{short_width}J {@diameter}×{short_width}J {@offset}"
}

// The size and load index as they're molded on a tire, such as "215/45R17 91".
pub fn Tire.marking(self) -> Text { "{@width}/{@aspect}R{@rim_diameter} {@load_index}" }

pub fn Tire.title(self) -> Text { "{@name} {@marking()}" }
