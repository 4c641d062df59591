import ./cars { Model, car_of }
import ./limits { Limits }
import ./search { find_offers }

// These counts were worked out separately, in exact fractions.
test "every car has a choice of sets from the sample stock" {
  counts = Model.all.map(model => find_offers(car_of(model), Limits {}, sample_stock()).size)
  expect counts == [11, 9, 12, 12, 8, 18]
}
