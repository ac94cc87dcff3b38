// Values that several files' tests use.
import ./wheel { Limits, WheelType }

pub const front = WheelType {
  name: "Front",
  spokes: 32,
  sideways_tolerance_mm: 0.5,
  roundness_tolerance_mm: 0.5,
  left_tension_n: Limits { min: 800, max: 1200 },
  right_tension_n: Limits { min: 800, max: 1200 },
}
