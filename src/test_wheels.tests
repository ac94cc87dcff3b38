// The wheels that a test's mechanic can work on. bench.tests has the lifelike one.
import ./estimate { Estimate }
import ./readings { Reading }
import ./round { Turn }
import ./task { Adjustment }
import ./wheel { side_of, Mm, Spoke, WheelType }

pub trait TestWheel {
  adjust(edit self, adjustments: [Adjustment])
  repair(edit self, spokes: [Spoke]) -> List<Int>  // Returns the ones that could be repaired.
  measure(edit self, spokes: [Int]) -> List<Reading>
}

pub fn to_mm(mm: F64) -> Mm {
  Mm.from_float(mm, :half_even) else panic("it's off the gauge")
}

pub type Response = no_change | own_tension_only(per_quarter_n: Int) | as_guessed(WheelType)

// A wheel that's no more than a full set, and a simple rule for what turns do to it. Its gauges are
// perfect, and it can't be repaired.
pub data Dummy { readings: List<Reading>, response: Response }

pub fn unchanging(readings: [Reading]) -> Dummy { Dummy { readings, response: :no_change } }

pub Dummy is TestWheel {
  fn adjust(edit self, adjustments: [Adjustment]) {
    match @response {
      :no_change => {}
      :own_tension_only(per_quarter_n) => for it in adjustments {
        @readings[it.spoke - 1].tension_n += per_quarter_n * it.quarter_turns
      }
      :as_guessed(wheel_type) => {
        turns = adjustments.map(it => it.turn())
        @readings = after_turns(@readings, turns, Estimate(wheel_type), wheel_type)
      }
    }
  }

  fn repair(edit self, _spokes: [Spoke]) -> List<Int> { [] }

  fn measure(edit self, spokes: [Int]) -> List<Reading> {
    spokes.map(spoke => @readings[spoke - 1])
  }
}

// Returns the readings after these turns, on a wheel that responds just as `estimate` says.
pub fn after_turns(
  readings: [Reading],
  turns: [Turn],
  estimate: Estimate,
  wheel_type: WheelType,
) -> List<Reading> {
  count = wheel_type.spokes
  readings.map(reading => {
    var sideways_mm = F64(reading.sideways_mm), roundness_mm = F64(reading.roundness_mm)
    var tension_n: Int = reading.tension_n
    for Turn { spoke, quarter_turns } in turns {
      apart = (spoke - reading.spoke).abs()
      movement = estimate.movement(side_of(spoke), min(apart, count - apart))
      sideways_mm += F64(quarter_turns) * movement.sideways_mm
      roundness_mm += F64(quarter_turns) * movement.roundness_mm
      if apart == 0 {
        tension_n += quarter_turns * estimate.tension_per_turn(side_of(spoke), wheel_type)
      }
    }

    Reading {
      spoke: reading.spoke,
      sideways_mm: to_mm(sideways_mm),
      roundness_mm: to_mm(roundness_mm),
      tension_n,
    }
  })
}

// A wheel whose readings go through a script over and over, whatever is done to it.
pub data Scripted { script: List<Reading>, taken: Int = 0, stands_still: Bool = false }

pub Scripted is TestWheel {
  fn adjust(edit self, _adjustments: [Adjustment]) {}
  fn repair(edit self, _spokes: [Spoke]) -> List<Int> { [] }

  fn measure(edit self, spokes: [Int]) -> List<Reading> {
    var sent = List<Reading>()
    for spoke in spokes {
      sent.push(Reading { ..@script[@taken % @script.size], spoke })
      if not @stands_still { @taken += 1 }
    }

    sent
  }
}
