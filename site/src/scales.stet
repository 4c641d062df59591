// The numbers that a stepped field takes, and how an entry is read as one of them.
import unicode
import ./limits { Clearance, LoadReserve, Projection, SpeedChange }
import ./parts { Tenths }
import ./stock { Count }

// A value is a number of steps, which are tenths or else whole numbers. An entry may end in one of
// the units.
pub table Scale | has_tenths: Bool | units: Str {
  projection    | false            | "mm ㎜ ミリ"
  clearance     | false            | "mm ㎜ ミリ"
  speed_change  | true             | "%"
  load_reserve  | false            | "%"
  count         | false            | "pcs 個 本"
}

// A scale's range is that of the type that its value is saved as.
fn Scale.allows(self, steps: Int) -> Bool {
  match self {
    :projection => Projection.of(steps) is not none
    :clearance => Clearance.of(steps) is not none
    :speed_change => SpeedChange.of(Tenths.units(steps)) is not none
    :load_reserve => LoadReserve.of(steps) is not none
    :count => Count.of(steps) is not none
  }
}

// A type can't be asked for its ends, so they're found by stepping out from 0 as the page is built.
fn Scale.end(self, step: Int) -> Int {
  var steps = 0
  while @allows(steps + step) { steps += step }
  steps
}

const lows = Scale.all.map(scale => scale.end(-1))
const highs = Scale.all.map(scale => scale.end(1))

pub fn Scale.low(self) -> Int { lows[Int(self)] }

pub fn Scale.high(self) -> Int { highs[Int(self)] }

pub fn Scale.text(self, steps: Int) -> Text {
  if @has_tenths { "{Tenths.units(steps)}" } else { "{steps}" }
}

pub fn Scale.advice(self) -> Text {
  range = "from {@text(@low())} to {@text(@high())}".replace("-", "−")
  if @has_tenths { "Enter a number {range}, in tenths." } else { "Enter a whole number {range}." }
}

// Japanese input gives ー and 。 for the keys - and ., and full-width forms for the rest. NFKC
// won't do here, since it would read 1² as 12.
fn plain_char(c: Char) -> Char {
  if unicode.digit_value(c) is some(digit) { return Char(Int('0') + digit) }
  match c {
    '−' | 'ー' | 'ｰ' => '-'
    '。' | '｡' => '.'
    '！'..='～' => Char(Int(c) - Int('！') + Int('!'))
    else => c
  }
}

// The entry in ASCII, without its unit or a space after its sign.
fn Scale.numeral(self, entry: Str) -> Text {
  var plain = ""
  for c in entry.chars { plain.push_char(plain_char(c)) }
  var numeral: Text = unicode.trim(plain).lower_ascii()
  if @units.words().list().first_where(unit => numeral.ends_with(unit)) is some(unit) {
    numeral = unicode.trim(numeral[..numeral.size - unit.size])
  }

  // A job sheet gives the speedometer limit as ±3.0%.
  either_way = if self is :speed_change { "±" } else { "+" }
  for (sign, read_as) in [("-", "-"), ("+", "+"), (either_way, "+")] {
    if numeral.strip_prefix(sign) is some(rest) { return "{read_as}{unicode.trim(rest)}" }
  }

  numeral
}

// Gives none unless the entry can only mean one number, and that's on the scale.
pub fn Scale.read(self, entry: Str) -> Int? {
  claim if result is some(steps) { @allows(steps) }

  numeral = @numeral(entry)

  // 1,000 and 1.000 may each be a thousand, and 1,2 may be a slip for 12.
  if numeral.cut(',').1 is some(after) and not (@has_tenths and after.size == 1) { return none }
  if numeral.cut('.').1 is some(after) and after.size > 2 and after.bytes.all(b => b.is_digit()) {
    return none
  }

  tenths = (try Tenths.read(numeral.replace(",", "."))).units
  if not @has_tenths and tenths % 10 != 0 { return none }
  steps = if @has_tenths { tenths } else { tenths / 10 }
  if @allows(steps) { steps } else { none }
}
