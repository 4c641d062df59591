test "only the stock and the limits are suggested as things to change" {
  expect Check.all.filter(is_up_to_the_garage) == [
    :in_stock, :free, :load, :speedometer, :projection, :inner_clearance, :arch_clearance, :budget,
  ]
}

test "a part with no pairings is told that it has nothing to pair with" {
  expect outcome([]) == Outcome { sets: 0, words: "Nothing of its rim size to pair with" }
}
