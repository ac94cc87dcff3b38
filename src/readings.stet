// A mechanic's readings, and whether they're good enough.
import json { Json }
import ./wheel { Mm, Newtons, Spoke, SpokeCount, WheelType }

// Where the rim is, from the gauge's zero.
pub type Offset = Mm where -100 <= it <= 100

// What was measured at one spoke. Sideways is positive to the right, and roundness away from the
// hub.
pub data Reading is Json {
  spoke: Spoke,
  sideways_mm: Offset,
  roundness_mm: Offset,
  tension_n: Newtons,
}

// A spoke with next to no tension may be broken or have play, and then a turn doesn't pull on the
// rim at all.
pub fn Reading.is_loose(self, wheel_type: WheelType) -> Bool {
  10 * @tension_n < wheel_type.limits(@spoke).min
}

// A full set has one reading for each spoke, in order.
pub fn is_full_set(readings: [Reading], count: SpokeCount) -> Bool {
  readings.size == count and every i in 0..readings.size { readings[i].spoke == i + 1 }
}

// How far a set of readings is from perfect. A runout is the highest reading less the lowest.
pub data Findings is Json {
  sideways_runout_mm: Mm,
  roundness_runout_mm: Mm,
  spokes_outside_limits: List<Spoke>,
  loose_spokes: List<Spoke>,
}

pub fn Findings.is_straight(self, wheel_type: WheelType) -> Bool {
  @sideways_runout_mm <= wheel_type.sideways_tolerance_mm
    and @roundness_runout_mm <= wheel_type.roundness_tolerance_mm
}

fn runout(offsets: [Offset]) -> Mm {
  require not offsets.is_empty()
  claim every a in offsets {
    every b in offsets { a - b <= result }
  }

  claim any a in offsets {
    any b in offsets { a - b == result }
  }

  highest = offsets.max() else panic("the list isn't empty")
  lowest = offsets.min() else panic("the list isn't empty")
  highest - lowest
}

pub fn findings(readings: [Reading], wheel_type: WheelType) -> Findings {
  require not readings.is_empty()

  Findings {
    sideways_runout_mm: runout(readings.map(reading => reading.sideways_mm)),
    roundness_runout_mm: runout(readings.map(reading => reading.roundness_mm)),
    spokes_outside_limits: readings
      .filter(reading => not wheel_type.limits(reading.spoke).allow(reading.tension_n))
      .map(reading => reading.spoke),
    loose_spokes: readings
      .filter(reading => reading.is_loose(wheel_type))
      .map(reading => reading.spoke),
  }
}

// The standard for a pass, in the plainest words. It shares no code with `meets_standard`.
pub spec fn is_up_to_standard(readings: [Reading], wheel_type: WheelType) -> Bool {
  every a in readings {
    limits = if a.spoke % 2 == 1 { wheel_type.right_tension_n } else { wheel_type.left_tension_n }
    limits.min <= a.tension_n <= limits.max and every b in readings {
      a.sideways_mm - b.sideways_mm <= wheel_type.sideways_tolerance_mm
        and a.roundness_mm - b.roundness_mm <= wheel_type.roundness_tolerance_mm
    }
  }
}

pub fn meets_standard(readings: [Reading], wheel_type: WheelType) -> Bool {
  require not readings.is_empty()
  claim result == is_up_to_standard(readings, wheel_type)

  found = findings(readings, wheel_type)
  found.is_straight(wheel_type) and found.spokes_outside_limits.is_empty()
}
