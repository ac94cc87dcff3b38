// One number for how far a wheel is from its standard, which the planner makes smaller. It only
// guides the search: `readings.meets_standard` decides whether a wheel passes.
import ./readings { Offset, Reading }
import ./wheel { Limits, Tolerance, WheelType }

// `offset` is 0 in the middle of what's allowed, and 1 or -1 at its edges. The cost rises steeply
// just before an edge, so the search leaves a margin for the gauge's noise.
fn offset_cost(offset: F64) -> F64 { offset.powi(2) + 25.0 * max(offset.abs() - 0.8, 0.0).powi(2) }

// A tension that's even a newton outside its limits fails the wheel, so it's always worth a turn.
pub fn tension_cost(tension: Int, limits: Limits) -> F64 {
  offset = F64(2 * tension - limits.min - limits.max) / F64(limits.max - limits.min)
  offset_cost(offset) + if limits.allow(tension) { 0.0 } else { 10.0 }
}

// The band that one gauge's readings should fall in. It's as wide as the tolerance.
data Band { middle: F64, half_width: F64 }

fn Band.cost(self, mm: F64) -> F64 { offset_cost((mm - @middle) / @half_width) }

// A gauge's zero can be anywhere, so the band is centered on the median. A mean would follow a bad
// bend, and the search would then drag the straight part of the rim toward it.
fn Band.new(offsets: [Offset], tolerance: Tolerance) -> Band {
  Band { middle: F64(offsets.sorted()[offsets.size / 2]), half_width: F64(tolerance) / 2.0 }
}

// Where the rim should end up.
pub type Target { sideways: Band, roundness: Band }

pub fn Target.new(readings: [Reading], wheel_type: WheelType) -> Target {
  sideways = readings.map(reading => reading.sideways_mm)
  roundness = readings.map(reading => reading.roundness_mm)
  Target {
    sideways: Band(sideways, wheel_type.sideways_tolerance_mm),
    roundness: Band(roundness, wheel_type.roundness_tolerance_mm),
  }
}

pub fn Target.cost(self, sideways_mm: F64, roundness_mm: F64) -> F64 {
  @sideways.cost(sideways_mm) + @roundness.cost(roundness_mm)
}

pub fn total_cost(readings: [Reading], wheel_type: WheelType) -> F64 {
  target = Target(readings, wheel_type)
  readings.sum(reading => {
    target.cost(F64(reading.sideways_mm), F64(reading.roundness_mm))
      + tension_cost(reading.tension_n, wheel_type.limits(reading.spoke))
  })
}
