// What the page promises about a set, written out from the catalog figures for the prover. None of
// this runs. It repeats the load table of parts.stet, and the arithmetic of geometry.stet and
// fitment.stet, on purpose, so that a slip there breaks a proof. Lengths are in hundredths of a
// millimeter.
import ./fitment { Trial }
import ./geometry { Axle }
import ./parts { LoadIndex, Tire, Wheel }

pub spec fn is_acceptable(trial: Trial) -> Bool {
  suits_the_car(trial) and is_whole_set(trial) and is_affordable(trial)
}

pub spec fn suits_the_car(trial: Trial) -> Bool {
  bolts_on(trial)
    and carries(trial, trial.car.front)
    and carries(trial, trial.car.rear)
    and clears(trial, trial.car.front)
    and clears(trial, trial.car.rear)
    and keeps_the_speedometer(trial)
}

spec fn bolts_on(trial: Trial) -> Bool {
  (wheel, tire) = (trial.wheel.part, trial.tire.part)
  wheel.bolts == trial.car.bolts
    and wheel.diameter == tire.rim_diameter
    and wheel.bore.units >= trial.car.hub_diameter.units
    and wheel.diameter >= trial.car.smallest_rim
    and tire.narrowest_rim.units <= wheel.width.units <= tire.widest_rim.units
}

spec fn is_whole_set(trial: Trial) -> Bool {
  trial.wheel.count >= trial.wheel.held + 4 and trial.tire.count >= trial.tire.held + 4
}

spec fn carries(trial: Trial, axle: Axle) -> Bool {
  percent_needed = 100 + trial.limits.load_reserve
  2 * trial.wheel.part.max_load * 100 >= axle.load * percent_needed
    and 2 * standard_load(trial.tire.part.load_index) * 100 >= axle.load * percent_needed
}

spec fn clears(trial: Trial, axle: Axle) -> Bool {
  (wheel, tire) = (trial.wheel.part, trial.tire.part)
  fits_across(trial, axle, across_flanges(wheel))
    and fits_across(trial, axle, across_sidewalls(wheel, tire))
    and covers_the_rim(axle, wheel)
    and diameter(tire) + 200 * trial.limits.min_arch_clearance <= 200 * axle.to_arch
}

// Whether something this wide, centered on the rim, stays between the strut and the fender.
spec fn fits_across(trial: Trial, axle: Axle, width: Int) -> Bool {
  offset = trial.wheel.part.offset
  width <= 200 * (axle.to_fender + trial.limits.max_projection + offset)
    and width <= 200 * (axle.to_strut - trial.limits.min_inner_clearance - offset)
}

// An allowance past the fender is for rubber alone, so no limit comes into this.
spec fn covers_the_rim(axle: Axle, wheel: Wheel) -> Bool {
  across_flanges(wheel) <= 200 * (axle.to_fender + wheel.offset)
}

pub spec fn keeps_the_speedometer(trial: Trial) -> Bool {
  (before, after) = (diameter(trial.car.original.tire), diameter(trial.tire.part))
  allowed = before * trial.limits.max_speed_change.units
  -allowed <= (after - before) * 1000 <= allowed
}

spec fn is_affordable(trial: Trial) -> Bool {
  if trial.limits.budget is some(budget) {
    4 * trial.wheel.price + 4 * trial.tire.price <= budget
  } else {
    true
  }
}

spec fn diameter(tire: Tire) -> Int { 2540 * tire.rim_diameter + 2 * tire.width * tire.aspect }

spec fn across_flanges(wheel: Wheel) -> Int { 254 * wheel.width.units + 2540 }

spec fn across_sidewalls(wheel: Wheel, tire: Tire) -> Int {
  middle = (tire.narrowest_rim.units + tire.widest_rim.units) / 2
  100 * (tire.width + wheel.width.units - (middle - middle % 5))
}

// The kilograms that each load index stands for.
pub spec fn standard_load(index: LoadIndex) -> Int {
  match index {
    60 => 250
    61 => 257
    62 => 265
    63 => 272
    64 => 280
    65 => 290
    66 => 300
    67 => 307
    68 => 315
    69 => 325
    70 => 335
    71 => 345
    72 => 355
    73 => 365
    74 => 375
    75 => 387
    76 => 400
    77 => 412
    78 => 425
    79 => 437
    80 => 450
    81 => 462
    82 => 475
    83 => 487
    84 => 500
    85 => 515
    86 => 530
    87 => 545
    88 => 560
    89 => 580
    90 => 600
    91 => 615
    92 => 630
    93 => 650
    94 => 670
    95 => 690
    96 => 710
    97 => 730
    98 => 750
    99 => 775
    100 => 800
    101 => 825
    102 => 850
    103 => 875
    104 => 900
    105 => 925
    106 => 950
    107 => 975
    108 => 1000
    109 => 1030
    110 => 1060
    111 => 1090
    112 => 1120
    113 => 1150
    114 => 1180
    115 => 1215
    116 => 1250
    117 => 1285
    118 => 1320
    119 => 1360
  }
}
