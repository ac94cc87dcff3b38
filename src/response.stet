// A Belief about how one kind of reading responds to a quarter turn. Only this file knows how its
// unknowns are laid out.
//
// The effects of turns are taken to add up, and to depend only on the turned spoke's side and on
// the distance from it. The sides are learned apart, since a rear wheel's differ.
import ./belief { dot, Belief }
import ./readings { Reading }
import ./ring
import ./round { Round, Turn }
import ./wheel { side_of, Mm, QuarterTurn, Side, Spoke, SpokeCount, WheelType }

// The left side's unknowns come first, and then the right's. Each side has one for each distance
// from 0 to `reach`.
fn position(side: Side, distance: Size, reach: Size) -> Int { Int(side) * (reach + 1) + distance }

fn reach_of(belief: Belief) -> Size { belief.means.size / Side.all.size - 1 }

// Returns what tightening a spoke by a quarter turn is believed to do, `distance` spokes away.
pub fn per_turn(belief: Belief, side: Side, distance: Size = 0) -> F64 {
  reach = reach_of(belief)
  if distance > reach { 0.0 } else { belief.means[position(side, distance, reach)] }
}

// How far out a first guess may be, as a share of it: for the whole wheel, for one side, and in the
// shape of the bend.
const wheel_spread = 0.6
const side_spread = 0.3
const shape_spread = 0.25

// The first guess is a bump that's `peak` at the spoke, and fades out just past `reach`.
pub fn first_belief(left_peak: F64, right_peak: F64, reach: Size) -> Belief {
  width = F64(reach + 1)
  var unknowns = List<(Side, F64, F64)>()
  for (side, peak) in [(Side.left, left_peak), (Side.right, right_peak)] {
    for distance in 0..=reach { unknowns.push((side, peak, F64(distance) / width)) }
  }

  covariance = unknowns.map(((side, peak, at)) => {
    unknowns.map(((other_side, other_peak, other_at)) => {
      scale = wheel_spread.powi(2) + if side == other_side { side_spread.powi(2) } else { 0.0 }
      shape = shape_spread.powi(2) * (-4.0 * (at - other_at).powi(2)).exp()
      peak * other_peak * (scale * bump(at) * bump(other_at) + shape)
    })
  })

  Belief { means: unknowns.map(((_, peak, at)) => peak * bump(at)), covariance }
}

fn bump(at: F64) -> F64 { (1.0 - at * at).powi(2) }

// Adds up the quarter turns that were made on each side, at each distance from this spoke.
pub fn turns_by_position(turns: [Turn], spoke: Spoke, reach: Size, count: SpokeCount) -> List<F64> {
  var totals = List.filled(Side.all.size * (reach + 1), 0.0)
  for turn in turns {
    distance = ring.distance(turn.spoke, spoke, count)
    if distance > reach { continue }
    totals[position(side_of(turn.spoke), distance, reach)] += F64(turn.quarter_turns)
  }

  totals
}

pub type Gauge = sideways | roundness

fn Gauge.read(self, reading: Reading) -> Mm {
  match self {
    :sideways => reading.sideways_mm
    :roundness => reading.roundness_mm
  }
}

// Tightening a spoke pulls the rim toward its own flange, and in toward the hub.
pub fn Gauge.guess(self, wheel_type: WheelType) -> Belief {
  QuarterTurn { sideways_mm, roundness_mm, .. } = wheel_type.quarter_turn
  reach = ring.reach(wheel_type.spokes)
  match self {
    :sideways => first_belief(-F64(sideways_mm), F64(sideways_mm), reach)
    :roundness => first_belief(-F64(roundness_mm), -F64(roundness_mm), reach)
  }
}

// How far the rim moved at one spoke. `weights` has the quarter turns for each of a Belief's
// unknowns.
pub data Change { weights: List<F64>, mm: F64 }

// Returns how far a gauge moved in this round, at each spoke that these turns reach.
pub fn changes_near(turns: [Turn], round: Round, gauge: Gauge) -> List<Change> {
  count = round.wheel_type.spokes
  round.after
    .map(now => Change {
      weights: turns_by_position(turns, now.spoke, ring.reach(count), count),
      mm: F64(gauge.read(now) - gauge.read(round.before[now.spoke - 1])),
    })
    .filter(change => change.weights.any(quarters => quarters != 0.0))
}

// What one gauge showed of a round's turns, along with the wheel type's guess for that gauge.
pub data Motion { gauge: Gauge, changes: List<Change>, guess: Belief }

pub fn Motion.new(round: Round, gauge: Gauge) -> Motion {
  changes = changes_near(round.turns, round, gauge)
  Motion { gauge, changes, guess: gauge.guess(round.wheel_type) }
}

// Returns how far the rim went along with the belief, or against it if that's negative.
pub fn agreement(belief: Belief, changes: [Change]) -> F64 {
  changes.sum(change => dot(belief.means, change.weights) * change.mm)
}
