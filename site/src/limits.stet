// What the garage is willing to fit.
import json { Json }
import ./parts { Tenths }

pub type Projection = Int where -20 <= it <= 10, "The projection is from -20 to 10 mm."
pub type Clearance = Int where 0 <= it <= 40, "A clearance is from 0 to 40 mm."
pub type SpeedChange = Tenths where 0.0 <= it <= 10.0, "The change is from 0 to 10%."
pub type LoadReserve = Int where 0 <= it <= 50, "The reserve is from 0 to 50%."
pub type Budget = Int where 0 <= it <= 9_999_999, "A budget is from ¥0 to ¥9,999,999."

pub data Limits {
  // Zero is flush with the fender, and a negative limit keeps the wheel that far inside it. A
  // positive one lets only the tire stand out.
  max_projection: Projection = 0,
  min_inner_clearance: Clearance = 5,
  min_arch_clearance: Clearance = 10,
  // This is a percentage, either way.
  max_speed_change: SpeedChange = 3.0,
  // A percentage on top of the weight that a wheel has to carry.
  load_reserve: LoadReserve = 5,
  budget: Budget? = none,
}

pub Limits is Json
