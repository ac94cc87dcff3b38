// Values that several files' tests use.
import ./job { Stamp }
import ./readings { Reading }
import ./wheel { Limits, Newtons, QuarterTurn, Spoke, WheelType }

pub const front = WheelType {
  name: "Front",
  spokes: 32,
  sideways_tolerance_mm: 0.5,
  roundness_tolerance_mm: 0.5,
  left_tension_n: Limits { min: 800, max: 1200 },
  right_tension_n: Limits { min: 800, max: 1200 },
}

pub const front_36 = WheelType { ..front, spokes: 36 }

// The type in README.md's example.
pub const demo = WheelType { ..front, name: "Demo", spokes: 8 }

pub const rear = WheelType {
  name: "Rear",
  spokes: 36,
  sideways_tolerance_mm: 0.5,
  roundness_tolerance_mm: 0.6,
  left_tension_n: Limits { min: 600, max: 950 },
  right_tension_n: Limits { min: 1000, max: 1400 },
}

// No one tension suits both of its sides, and 1,000 N only just suits the right.
pub const dished = WheelType {
  ..front_36,
  left_tension_n: Limits { min: 600, max: 900 },
  right_tension_n: Limits { min: 1000, max: 1300 },
}

// A spoke in the middle of these limits has no room for a quarter turn.
pub const narrow = WheelType {
  ..front,
  left_tension_n: Limits { min: 970, max: 1030 },
  right_tension_n: Limits { min: 970, max: 1030 },
}

// A quarter turn does twice as much as usual, and uses up most of the sideways tolerance.
pub const coarse_and_tight = WheelType {
  ..front_36,
  sideways_tolerance_mm: 0.3,
  left_tension_n: Limits { min: 900, max: 1100 },
  right_tension_n: Limits { min: 900, max: 1100 },
  quarter_turn: QuarterTurn { sideways_mm: 0.24, roundness_mm: 0.06, tension_n: 100 },
}

// Its guess is about a fifth of what a turn does on a Bench whose `pull` is 2.
pub const low_guess = WheelType {
  ..front_36,
  quarter_turn: QuarterTurn { sideways_mm: 0.04, roundness_mm: 0.01, tension_n: 25 },
}

// Its guess is five times the tension that a turn adds on a Bench, and nearly fills its limits.
pub const high_tension_guess = WheelType {
  ..front,
  left_tension_n: Limits { min: 850, max: 1150 },
  right_tension_n: Limits { min: 850, max: 1150 },
  quarter_turn: QuarterTurn { tension_n: 250 },
}

// A full set from a straight wheel, with each tension in the middle of its limits.
pub fn perfect(wheel_type: WheelType) -> List<Reading> {
  List.filled_by(wheel_type.spokes, i => {
    limits = wheel_type.limits(i + 1)
    Reading {
      spoke: i + 1,
      sideways_mm: 0,
      roundness_mm: 0,
      tension_n: (limits.min + limits.max) / 2,
    }
  })
}

pub const stamp = Stamp { mechanic_id: "1", mechanic_name: "ann", at: Moment.epoch() }

// A full set from a front wheel whose only fault is that spoke 1 is a little slack.
pub fn one_slack_spoke() -> List<Reading> {
  var readings = perfect(front)
  readings[0].tension_n = 790
  readings
}

// A full set from a straight wheel whose tensions are all 1,000 N, except for these spokes'.
pub fn with_tensions(wheel_type: WheelType, tensions: [(Spoke, Newtons)]) -> List<Reading> {
  var readings = perfect(wheel_type).map(reading => Reading { ..reading, tension_n: 1000 })
  for (spoke, tension) in tensions { readings[spoke - 1].tension_n = tension }
  readings
}

// The same, with 0.6 mm of wobble at spoke 1.
pub fn wobbly(wheel_type: WheelType, tensions: [(Spoke, Newtons)]) -> List<Reading> {
  var readings = with_tensions(wheel_type, tensions)
  readings[0].sideways_mm = 0.6
  readings
}

// The first full set of README.md's example, with these spokes' tensions changed.
pub fn demo_set(tensions: [(Spoke, Newtons)]) -> List<Reading> {
  var readings = with_tensions(demo, tensions)
  readings[0].sideways_mm = 0.7
  readings[1].sideways_mm = 0.3
  readings[7].sideways_mm = 0.3
  readings
}

// The demo wheel after its second step's turns, made as asked or backward. A quarter turn adds 80
// N.
pub fn turned_forward() -> List<Reading> { demo_set([(7, 1080), (8, 1160), (1, 840), (2, 1160)]) }
pub fn turned_backward() -> List<Reading> { demo_set([(7, 920), (8, 840), (1, 1160), (2, 840)]) }
