// A simulated wheel on a truing stand. It's a ring on springs, which is deliberately not the
// service's model: a turn moves the whole rim and changes other spokes' tensions, no two spokes
// respond quite alike, and the gauges are noisy.
import math { tau }
import random
import ./task { Adjustment }
import ./readings { Reading }
import ./test_wheels { to_mm, TestWheel }
import ./wheel { Spoke, WheelType }

// How much of a spoke's pull goes into each wave around the rim, from none to nine crests.
const sideways_waves = [0.5, 1.0, 1.5, 0.9, 0.35, 0.15, 0.07, 0.04, 0.02, 0.01]
const roundness_waves = [0.5, 1.0, 1.0, 0.95, 0.85, 0.7, 0.5, 0.35, 0.25, 0.15]

fn shape(waves: [F64], angle: F64) -> F64 {
  var total = 0.0
  for crests, share in waves { total += share * (F64(crests) * angle).cos() }
  total / waves.sum()
}

// `play` is how many quarter turns a loose spoke takes before it starts to pull.
pub data Point { sideways_mm: F64, roundness_mm: F64, tension_n: F64, pull: F64, play: F64 = 0.0 }

// The newtons that a quarter turn adds to the spokes that are one, two and three away, for each 50
// that it adds to its own.
pub type Neighbors = [F64; 3]

pub const stiff_rim: Neighbors = [3.0, -7.0, 0.0]
pub const elastic_rim: Neighbors = [-8.0, -24.0, 12.0]

// Only the spokes that are two away lose tension to a turn, but they lose half of what it adds.
pub const lopsided_rim: Neighbors = [3.0, -25.0, 0.0]

// A careful repair leaves a spoke in the middle of a front wheel's limits. A rough one leaves it
// under them, so that the job has to go on and tighten it.
const careful_repair_n = 1000.0
pub const rough_repair_n = 700.0

pub type Bench {
  pub points: List<Point>,
  pub sideways_sign: F64 = 1.0,  // -1 if the gauge is on the other side of the rim
  pub roundness_sign: F64 = 1.0,
  pub repairs_to_n: F64 = careful_repair_n,
  pub readonly runouts_mm: List<F64> = [],  // the rim's own, sideways, each time it was measured
  neighbors: Neighbors,
  rng: random.Rng,
  noise: F64 = 1.0,
}

// A straight wheel at 1,000 N, whose spokes are all alike and whose gauges are perfect.
pub fn Bench.exact(
  wheel_type: WheelType,
  pull: F64 = 1.0,
  neighbors: Neighbors = stiff_rim,
) -> Bench {
  point = Point { sideways_mm: 0.0, roundness_mm: 0.0, tension_n: 1000.0, pull }
  Bench { points: List.filled(wheel_type.spokes, point), neighbors, rng: random.new(0), noise: 0.0 }
}

// A wheel that was straight until each spoke was turned at random, by about `disorder` quarters.
// Its spokes pull `pull` times as hard as the default guess.
pub fn Bench.new(
  wheel_type: WheelType,
  seed: Int,
  pull: F64,
  disorder: F64,
  neighbors: Neighbors = stiff_rim,
) -> Bench {
  var rng = random.new(seed)
  points = List.filled_by(wheel_type.spokes, i => {
    limits = wheel_type.limits(i + 1)
    Point {
      sideways_mm: 3.0 + 0.02 * rng.normal(),
      roundness_mm: -2.0 + 0.02 * rng.normal(),
      tension_n: F64(limits.min + limits.max) / 2.0,
      pull: pull * (0.9 + 0.2 * rng.float()),
    }
  })

  var bench = Bench { points, neighbors, rng }
  for spoke in 1..=wheel_type.spokes {
    quarters = disorder * bench.rng.normal()
    bench.turn(spoke, quarters)
  }

  bench
}

pub fn Bench.turn(edit self, spoke: Int, quarters: F64) {
  count = @points.size
  play = @points[spoke - 1].play
  idle = if play > 0.0 { min(quarters, play) } else { 0.0 }
  @points[spoke - 1].play -= idle
  amount = (quarters - idle) * @points[spoke - 1].pull
  sideways_mm = if spoke % 2 == 1 { 0.1 } else { -0.14 }
  for at in 0..count {
    angle = tau * F64(at + 1 - spoke) / F64(count)
    @points[at].sideways_mm += amount * sideways_mm * shape(sideways_waves, angle)
    @points[at].roundness_mm -= amount * 0.03 * shape(roundness_waves, angle)
  }

  for steps in -3..=3 {
    newtons = if steps == 0 { 50.0 } else { @neighbors[steps.abs() - 1] }
    @points[(spoke - 1 + steps).floor_mod(count)].tension_n += amount * newtons
  }
}

// Undoes a spoke until it has no tension, and then `play` quarter turns further.
pub fn Bench.unscrew(edit self, spoke: Int, play: F64) {
  point = @points[spoke - 1]
  @turn(spoke, -point.tension_n / (50.0 * point.pull))
  @points[spoke - 1].play = play
}

// Brings a spoke to this tension by hand.
pub fn Bench.mend(edit self, spoke: Int, tension_n: F64) {
  point = @points[spoke - 1]
  @turn(spoke, point.play + (tension_n - point.tension_n) / (50.0 * point.pull))
}

fn Bench.runout_mm(self) -> F64 {
  var low = F64.infinity(), high = -F64.infinity()
  for point in @points {
    low = min(low, point.sideways_mm)
    high = max(high, point.sideways_mm)
  }

  high - low
}

// Has a spoke lose this much tension by itself, or all that it has.
pub fn Bench.slip(edit self, spoke: Int, lost_n: F64) {
  @mend(spoke, max(@points[spoke - 1].tension_n - lost_n, 0.0))
}

// Gives the left and the right spokes these tensions, without moving the rim.
pub fn Bench.set_tensions(edit self, left_n: F64, right_n: F64) {
  for at in 0..@points.size {
    @points[at].tension_n = if at % 2 == 0 { right_n } else { left_n }
  }
}

pub Bench is TestWheel {
  fn adjust(edit self, adjustments: [Adjustment]) {
    for adjustment in adjustments { @turn(adjustment.spoke, F64(adjustment.quarter_turns)) }
  }

  fn repair(edit self, spokes: [Spoke]) -> List<Int> {
    for spoke in spokes { @mend(spoke, @repairs_to_n) }
    spokes.map(spoke => Int(spoke))
  }

  fn measure(edit self, spokes: [Int]) -> List<Reading> {
    @runouts_mm.push(@runout_mm())
    spokes.map(spoke => {
      point = @points[spoke - 1]
      Reading {
        spoke,
        sideways_mm: to_mm(@sideways_sign * point.sideways_mm + 0.015 * @noise * @rng.normal()),
        roundness_mm: to_mm(@roundness_sign * point.roundness_mm + 0.015 * @noise * @rng.normal()),
        tension_n: (point.tension_n + 15.0 * @noise * @rng.normal()).round()
          .to_int_clamped(0, 10_000),
      }
    })
  }
}

pub fn Bench.measure_all(edit self) -> List<Reading> {
  @measure(List.filled_by(@points.size, i => i + 1))
}
