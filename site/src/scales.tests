test "an entry is read with any minus, point or unit that it's usually written with" {
  (scale, entries, steps) = each<(Scale, List<Text>, Int)>(
    (
      :projection,
      ["-2", "−2", "ー２", "－２", "ｰ2", "- 2", "−2.0 mm", "ー２ｍｍ", "\u{3000}-2 "],
      -2,
    ),
    (:clearance, ["5", "+5", "＋５", "05", "5.", "5.0", "5MM", "5㎜", "٥"], 5),
    (
      :speed_change,
      ["0.5", "０。５", "０．５", "0,5", ".5", "0.50", "5e-1", "±0.5%", "０．５％"],
      5,
    ),
    (:count, ["4", "4。0", "４本", "4 pcs"], 4),
  )
  for entry in entries { expect (entry, scale.read(entry)) == (entry, some(steps)) }
}

test "an entry that's in doubt, or isn't on its scale, is refused" {
  for entry in [
    "", "−4", "1,2", "1,0", "1,000", "1.000", "4.5", "1 2", "4²", "4 sets", "4mm", "1000",
  ] {
    expect (entry, Scale.count.read(entry)) == (entry, none)
  }

  for entry in ["--2", "+-2", "2-", "±2", "2 mm inside", "2 cm", "-21", "9".repeat(30)] {
    expect (entry, Scale.projection.read(entry)) == (entry, none)
  }

  for entry in ["0.55", "1,000", "1,0.5", "0.5.1", "10.1", "%"] {
    expect (entry, Scale.speed_change.read(entry)) == (entry, none)
  }
}

test "a scale reads back just the values that its type allows" {
  (scale, low, high) = each<(Scale, Int, Int)>(
    (:projection, -20, 10),
    (:clearance, 0, 40),
    (:speed_change, 0, 100),
    (:load_reserve, 0, 50),
    (:count, 0, 999),
  )
  expect (scale.low(), scale.high()) == (low, high)
  for steps in -30..=1010 {
    expect scale.read(scale.text(steps)) == (if low <= steps <= high { some(steps) } else { none })
  }
}

test "no character between two digits is passed over" (between: Char) {
  expect Scale.count.read("1{between}2") != 12
}
