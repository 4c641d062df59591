import ./helpers { plain_tire, plain_wheel }

fn load_at(load_index: LoadIndex) -> Int { Tire { ..plain_tire, load_index }.max_load() }

test "load indexes give the standard loads" {
  expect [load_at(60), load_at(75), load_at(91), load_at(100), load_at(119)]
    == [250, 387, 615, 800, 1360]
}

test "each load index carries 2 to 4 percent more than the one below" {
  for index in 61..=119 {
    expect load_at(index - 1) * 102 <= load_at(index) * 100 <= load_at(index - 1) * 104
  }
}

test "sizes are written as they're marked" {
  expect plain_wheel.marking() == "16×6.5J +45"
  expect Wheel { ..plain_wheel, width: 8.0, offset: -5 }.marking() == "16×8.0J −5"
  expect plain_tire.marking() == "205/55R16 91"
}

// The form saves the case, and the mechanic picks it by its label.
test "each bolt pattern is labeled as itself" {
  expect BoltPattern.all.map(pattern => "{pattern.name} {pattern.label}") == [
    "four_100 4×100", "four_114 4×114.3", "five_100 5×100", "five_112 5×112", "five_114 5×114.3",
    "five_115 5×115", "five_120 5×120",
  ]
}

fn keys_of(name: Name) -> (Wheel, Tire) {
  (Wheel { ..plain_wheel, name }.key(), Tire { ..plain_tire, name }.key())
}

test "a name is the same however it's typed" {
  expect keys_of(each("HOSHI STAR", "Hoshi  Star", "HoshiStar", "Ｈｏｓｈｉ\u{3000}Ｓｔａｒ"))
    == keys_of("Hoshi Star")
  expect keys_of(each("ﾊｶﾞﾈ", "ハカ\u{3099}ネ")) == keys_of("ハガネ")
}

test "parts with other names or sizes are of another kind" {
  (voiced, unvoiced) = (keys_of("ハガネ"), keys_of("ハカネ"))
  expect voiced.0 != unvoiced.0 and voiced.1 != unvoiced.1
  expect Wheel { ..plain_wheel, bolts: :five_115 }.key() != plain_wheel.key()
  expect Tire { ..plain_tire, load_index: 92 }.key() != plain_tire.key()
}

test "no name has a blank key" {
  for code in 0..0x20000 {
    name = Name.of("{Char.of(code) else continue}") else continue
    expect not name_key(name).is_empty()
  }
}
