import ./fitment { Trial, tightest_room }
import ./limits { Limits }
import ./stock { Line }

test "every car passes the usual limits on its original wheels" {
  for model in Model.all {
    car = car_of(model)
    wheel = Line { id: 1, part: car.original.wheel, count: 4, price: 0 }
    tire = Line { id: 1, part: car.original.tire, count: 4, price: 0 }
    expect Trial { car, limits: Limits {}, wheel, tire }.failures() == []
  }
}

test "every car arrives on wheels that stick out further than any limit allows" {
  for model in Model.all {
    car = car_of(model)
    expect tightest_room(car, car.arrived_on).projection > 10_00
  }
}
