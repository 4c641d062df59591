// The cars that the garage knows. All of them are made up.
import ./geometry { Assembly, Axle }
import ./parts {
  Aspect, BoltPattern, Bore, LoadIndex, Offset, RimDiameter, RimWidth, Tire, TireWidth, Wheel,
}

pub data Car {
  bolts: BoltPattern,
  hub_diameter: Bore,
  // A rim that's any smaller would touch the brake calipers.
  smallest_rim: RimDiameter,
  front: Axle,
  rear: Axle,
  // The speedometer was set for the original wheels, and not for those that the car arrived on.
  original: Assembly,
  arrived_on: Assembly,
}

pub table Position | label: Str {
  front            | "Front"
  rear             | "Rear"
}

pub fn Car.axle(self, position: Position) -> Axle {
  match position {
    :front => @front
    :rear => @rear
  }
}

pub table Model | title: Str  | body: Str {
  mame          | "Mame 660"  | "Kei car"
  tsubame       | "Tsubame"   | "Hatchback"
  hayate        | "Hayate GT" | "Coupe"
  nagare        | "Nagare"    | "Sedan"
  kujira        | "Kujira"    | "Minivan"
  kamoshika     | "Kamoshika" | "SUV"
}

pub table car_of(model: Model) -> Car {
  :mame      => mame
  :tsubame   => tsubame
  :hayate    => hayate
  :nagare    => nagare
  :kujira    => kujira
  :kamoshika => kamoshika
}

const mame = Car {
  bolts: :four_100,
  hub_diameter: 54.1,
  smallest_rim: 14,
  front: Axle { to_fender: 45, to_strut: 137, to_arch: 298, load: 680 },
  rear: Axle { to_fender: 42, to_strut: 141, to_arch: 301, load: 560 },
  original: fitted(rim(14, 4.5, 45, :four_100), 155, 65, 75, 4.5, 5.5),
  arrived_on: fitted(rim(15, 6.0, 32, :four_100), 165, 55, 75, 4.5, 6.0),
}

const tsubame = Car {
  bolts: :four_100,
  hub_diameter: 56.1,
  smallest_rim: 14,
  front: Axle { to_fender: 61, to_strut: 152, to_arch: 321, load: 860 },
  rear: Axle { to_fender: 64, to_strut: 149, to_arch: 324, load: 740 },
  original: fitted(rim(15, 5.5, 45, :four_100), 185, 60, 84, 5.0, 6.5),
  arrived_on: fitted(rim(17, 7.5, 30, :four_100), 205, 40, 84, 7.0, 8.0),
}

const hayate = Car {
  bolts: :five_100,
  hub_diameter: 56.1,
  smallest_rim: 16,
  front: Axle { to_fender: 74, to_strut: 169, to_arch: 332, load: 900 },
  rear: Axle { to_fender: 79, to_strut: 167, to_arch: 335, load: 860 },
  original: fitted(rim(17, 7.0, 48, :five_100), 215, 45, 87, 7.0, 8.0),
  arrived_on: fitted(rim(18, 9.5, 30, :five_100), 245, 35, 92, 8.0, 9.5),
}

const nagare = Car {
  bolts: :five_114,
  hub_diameter: 60.1,
  smallest_rim: 16,
  front: Axle { to_fender: 74, to_strut: 166, to_arch: 338, load: 1080 },
  rear: Axle { to_fender: 71, to_strut: 172, to_arch: 336, load: 980 },
  original: fitted(rim(16, 6.5, 45, :five_114), 205, 55, 91, 5.5, 7.5),
  arrived_on: fitted(rim(18, 9.0, 25, :five_114), 225, 40, 92, 7.5, 9.0),
}

const kujira = Car {
  bolts: :five_114,
  hub_diameter: 64.1,
  smallest_rim: 16,
  front: Axle { to_fender: 80, to_strut: 165, to_arch: 366, load: 1300 },
  rear: Axle { to_fender: 77, to_strut: 168, to_arch: 362, load: 1380 },
  original: fitted(rim(16, 6.5, 40, :five_114), 215, 65, 98, 6.0, 7.5),
  arrived_on: fitted(rim(20, 8.5, 28, :five_114), 245, 35, 95, 8.0, 9.5),
}

const kamoshika = Car {
  bolts: :five_114,
  hub_diameter: 67.1,
  smallest_rim: 17,
  front: Axle { to_fender: 82, to_strut: 174, to_arch: 378, load: 1240 },
  rear: Axle { to_fender: 86, to_strut: 178, to_arch: 382, load: 1200 },
  original: fitted(rim(17, 7.0, 45, :five_114), 225, 60, 99, 6.0, 8.0),
  arrived_on: fitted(rim(17, 8.5, 10, :five_114), 245, 60, 108, 7.0, 8.5),
}

// A car's own wheels are only measured and drawn, so their bore and rating are generous stand-ins.
fn rim(diameter: RimDiameter, width: RimWidth, offset: Offset, bolts: BoltPattern) -> Wheel {
  Wheel { name: "Wheel", diameter, width, offset, bolts, bore: 73.1, max_load: 900 }
}

fn fitted(
  wheel: Wheel,
  width: TireWidth,
  aspect: Aspect,
  load_index: LoadIndex,
  narrowest_rim: RimWidth,
  widest_rim: RimWidth,
) -> Assembly {
  rim_diameter = wheel.diameter
  Assembly {
    wheel,
    tire: Tire { name: "Tire", width, aspect, rim_diameter, load_index, narrowest_rim, widest_rim },
  }
}
