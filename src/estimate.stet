// What has been learned about how one wheel responds to a quarter turn.
import json { Json }
import ./belief { Belief }
import ./lesson { Lesson, Slip }
import ./readings { Reading }
import ./response { agreement, changes_near, first_belief }
import ./ring
import ./round { Round, Turn }
import ./tension { meter_noise_n }
import ./wheel { side_of, Mm, NewtonsPerTurn, Side, WheelType }

// The rim's movement is in mm, and tension in newtons. response.stet says what's in each Belief.
pub data Estimate {
  sideways: Belief,
  roundness: Belief,
  tension: Belief,
  doubt: Doubt? = none,
  sideways_rival: Belief? = none,  // lesson.stet says what these are for
  roundness_rival: Belief? = none,
}

// Why the rim's last movement wasn't put down to the turns. Whatever else moved it may have reached
// beyond the arc, so the whole wheel has to be measured again.
pub type Doubt =
  | spoke_slipped
  | moved_the_other_way
  | moved_the_other_way_with_no_slip  // and a full set has shown none since

// However few spokes a wheel has, a turn may change the tension of those that are this far away.
const elastic_reach = 3

// Tightening a spoke pulls the rim toward its own flange, and in toward the hub.
pub fn Estimate.new(wheel_type: WheelType) -> Estimate {
  guess = wheel_type.quarter_turn
  reach = ring.reach(wheel_type.spokes)
  Estimate {
    sideways: first_belief(-F64(guess.sideways_mm), F64(guess.sideways_mm), reach),
    roundness: first_belief(-F64(guess.roundness_mm), -F64(guess.roundness_mm), reach),
    tension: tension.first_belief(guess.tension_n),
  }
}

pub data Movement { sideways_mm: F64, roundness_mm: F64 }

// Returns how far tightening a spoke by a quarter turn moves the rim, `distance` spokes away.
pub fn Estimate.movement(self, side: Side, distance: Size) -> Movement {
  Movement {
    sideways_mm: response.per_turn(@sideways, side, distance),
    roundness_mm: response.per_turn(@roundness, side, distance),
  }
}

pub fn Estimate.tension_per_turn(self, side: Side, wheel_type: WheelType) -> NewtonsPerTurn {
  claim 4 * result >= wheel_type.quarter_turn.tension_n

  tension.per_turn(@tension, side, wheel_type)
}

// Corrects the estimate from a step's turns, if it had any.
pub fn Estimate.learn(edit self, round: Round) {
  has_slip = round.after.any(now => has_slipped(round, now, @tension))
  @tension = tension.corrected(@tension, round)

  // The rim's movement is the sum of all the spokes' effects, so one idle turn spoils it.
  if not round.has_loose_spoke and not round.turns.is_empty() { @learn_movement(round, has_slip) }

  if has_slip {
    @doubt = :spoke_slipped
  } else if round.has_every_spoke() and @doubt is some(:moved_the_other_way) {
    @doubt = :moved_the_other_way_with_no_slip
  }
}

// Returns whether a spoke has lost more tension than the turns explain. On an elastic rim, a turn
// either way on a spoke nearby may take as much from this one as loosening it would. And whatever
// the rim, the meter is noisy, and its own loosening may do twice as much as is believed.
fn has_slipped(round: Round, now: Reading, tension_belief: Belief) -> Bool {
  // The other spokes' answers show what a turn really does, but a spoke's own can't excuse it.
  by_others = tension.corrected(tension_belief, round, left_out: now.spoke)
  per_turn = tension.per_turn(by_others, side_of(now.spoke), round.wheel_type)

  count = round.wheel_type.spokes
  reach = max(ring.reach(count), elastic_reach)
  quarters_nearby = round.turns
    .filter(turn => 0 < ring.distance(turn.spoke, now.spoke, count) <= reach)
    .sum(turn => turn.quarter_turns.abs())

  loosened = max(-round.quarters_on(now.spoke), 0)
  lost_n = -round.gained_n(now)
  lost_n > (loosened + quarters_nearby) * per_turn
    and F64(lost_n - 2 * loosened * per_turn) > max(3.0 * meter_noise_n, F64(2 * per_turn))
}

// Returns how many quarter turns' worth of tension a spoke has lost, apart from its own turn. One
// that slips as it's loosened inflates the estimate, so it's judged by the guess or the other
// side's estimate if that's less.
fn Estimate.quarters_lost(self, round: Round, now: Reading) -> F64 {
  quarters = round.quarters_on(now.spoke)
  per_turn = if quarters < 0 {
    lower = min(response.per_turn(@tension, :left), response.per_turn(@tension, :right))
    min(lower, F64(round.wheel_type.quarter_turn.tension_n))
  } else {
    response.per_turn(@tension, side_of(now.spoke))
  }

  F64(quarters) - F64(round.gained_n(now)) / per_turn
}

// Returns whether some spoke has lost enough tension, slip or no slip, to undo half of what the
// turns would do to the rim. Then it may be why the rim moved the other way.
fn Estimate.may_hide_slip(self, round: Round, guess: Belief, gauge: fn(Reading) -> Mm) -> Bool {
  of_turns = agreement(guess, changes_near(round.turns, round, gauge))
  round.after.any(now => {
    lost = @quarters_lost(round, now)
    quarter = [Turn { spoke: now.spoke, quarter_turns: 1 }]
    lost > 0.0 and lost * agreement(guess, changes_near(quarter, round, gauge)) / of_turns >= 0.5
  })
}

// A slip goes unnoticed if the turns might explain it, or its spoke wasn't measured. So one round
// never reverses the way that a turn is believed to move the rim. But a gauge may really read the
// other way. A later round can show that, once a full set has shown no slip.
fn Estimate.learn_movement(edit self, round: Round, has_slip: Bool) {
  guess = Estimate(round.wheel_type)
  sideways = @lesson(round, has_slip, guess.sideways, it => it.sideways_mm)
  roundness = @lesson(round, has_slip, guess.roundness, it => it.roundness_mm)
  may_reverse = @doubt is some(:moved_the_other_way_with_no_slip)
  doubts_sideways = sideways.teach(edit @sideways, edit @sideways_rival, may_reverse)
  doubts_roundness = roundness.teach(edit @roundness, edit @roundness_rival, may_reverse)
  @doubt = if doubts_sideways or doubts_roundness { :moved_the_other_way } else { none }
}

fn Estimate.lesson(
  self,
  round: Round,
  has_slip: Bool,
  guess: Belief,
  gauge: fn(Reading) -> Mm,
) -> Lesson {
  slip: Slip = if has_slip {
    :seen
  } else if @may_hide_slip(round, guess, gauge) {
    :possible
  } else {
    :ruled_out
  }

  Lesson { changes: changes_near(round.turns, round, gauge), guess, slip }
}

// An estimate, as people are shown it. Each list starts at the turned spoke, and goes on to the
// spokes that are 1, 2 and more away from it.
pub data Summary is Json { left_spoke: Effect, right_spoke: Effect }
pub data Effect { sideways_mm: List<Mm>, roundness_mm: List<Mm>, tension_n: NewtonsPerTurn }

pub fn Estimate.summary(self, wheel_type: WheelType) -> Summary {
  Summary { left_spoke: @effect(:left, wheel_type), right_spoke: @effect(:right, wheel_type) }
}

fn Estimate.effect(self, side: Side, wheel_type: WheelType) -> Effect {
  reach = ring.reach(wheel_type.spokes)
  movements = List.filled_by(reach + 1, distance => @movement(side, distance))
  Effect {
    sideways_mm: movements.map(movement => rounded(movement.sideways_mm)),
    roundness_mm: movements.map(movement => rounded(movement.roundness_mm)),
    tension_n: @tension_per_turn(side, wheel_type),
  }
}

fn rounded(mm: F64) -> Mm {
  Mm.from_float(mm, :half_even) else panic("each reading moves an estimate only so far")
}
