// What has been learned about how one wheel responds to a quarter turn.
import json { Json }
import ./belief { Belief }
import ./lesson { Lesson }
import ./response { Gauge, Motion }
import ./ring
import ./round { Round }
import ./slips { doubt_after, find_slip, trust_in, Direction, Doubt, Slip }
import ./tension
import ./wheel { Mm, NewtonsPerTurn, Side, WheelType }

// The rim's movement is in mm, and tension in newtons. response.stet says what's in each Belief.
pub data Estimate {
  sideways: Belief,
  roundness: Belief,
  tension: Belief,
  doubt: Doubt? = none,            // slips.stet says what this is for
  sideways_rival: Belief? = none,  // lesson.stet says what these are for
  roundness_rival: Belief? = none,
}

pub fn Estimate.new(wheel_type: WheelType) -> Estimate {
  Estimate {
    sideways: Gauge.sideways.guess(wheel_type),
    roundness: Gauge.roundness.guess(wheel_type),
    tension: tension.first_belief(wheel_type.quarter_turn.tension_n),
  }
}

pub data Movement { sideways_mm: F64, roundness_mm: F64 }

// Returns how far tightening a spoke by a quarter turn moves the rim, `distance` spokes away.
pub fn Estimate.movement(self, side: Side, distance: Size) -> Movement {
  Movement {
    sideways_mm: response.per_turn(@sideways, side, distance),
    roundness_mm: response.per_turn(@roundness, side, distance),
  }
}

pub fn Estimate.tension_per_turn(self, side: Side, wheel_type: WheelType) -> NewtonsPerTurn {
  claim 4 * result >= wheel_type.quarter_turn.tension_n

  tension.per_turn(@tension, side, wheel_type)
}

pub fn Estimate.learn(edit self, round: Round) {
  require not round.turns.is_empty()

  slip = find_slip(round, @tension)
  @tension = tension.corrected(@tension, round)

  // The rim's movement is the sum of all the spokes' effects, so one idle turn spoils it.
  direction = if round.has_loose_spoke { Direction.unknown } else { @learn_movement(round, slip) }
  @doubt = doubt_after(@doubt, slip, direction)
}

// A step with no turns teaches nothing, but it can show a slip or rule one out.
pub fn Estimate.look_for_slip(edit self, round: Round) {
  require round.turns.is_empty()

  @doubt = doubt_after(@doubt, find_slip(round, @tension), :unknown)
}

// Each gauge is learned by itself, and either one can show that the rim moved the other way.
fn Estimate.learn_movement(edit self, round: Round, slip: Slip) -> Direction {
  sideways = @lesson(round, :sideways, slip).teach(edit @sideways, edit @sideways_rival)
  roundness = @lesson(round, :roundness, slip).teach(edit @roundness, edit @roundness_rival)
  if sideways is :the_other_way { sideways } else { roundness }
}

fn Estimate.lesson(self, round: Round, gauge: Gauge, slip: Slip) -> Lesson {
  motion = Motion(round, gauge)
  trust = trust_in(round, motion, slip, @doubt, @tension)
  Lesson { motion, trust }
}

// An estimate, as people are shown it. Each list starts at the turned spoke, and goes on to the
// spokes that are 1, 2 and more away from it.
pub data Summary is Json { left_spoke: Effect, right_spoke: Effect }
pub data Effect { sideways_mm: List<Mm>, roundness_mm: List<Mm>, tension_n: NewtonsPerTurn }

pub fn Estimate.summary(self, wheel_type: WheelType) -> Summary {
  Summary { left_spoke: @effect(:left, wheel_type), right_spoke: @effect(:right, wheel_type) }
}

fn Estimate.effect(self, side: Side, wheel_type: WheelType) -> Effect {
  reach = ring.reach(wheel_type.spokes)
  movements = List.filled_by(reach + 1, distance => @movement(side, distance))
  Effect {
    sideways_mm: movements.map(movement => rounded(movement.sideways_mm)),
    roundness_mm: movements.map(movement => rounded(movement.roundness_mm)),
    tension_n: @tension_per_turn(side, wheel_type),
  }
}

fn rounded(mm: F64) -> Mm {
  Mm.from_float(mm, :half_even) else panic("each reading moves an estimate only so far")
}
