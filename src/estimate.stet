// What has been learned about how one wheel responds to a quarter turn.
//
// The effects of turns are taken to add up, and to depend only on the turned spoke's side and on
// the distance from it. The sides are learned apart, since a rear wheel's differ.
import json { Json }
import ./belief { Belief }
import ./lesson { agreement, Change, Lesson, Slip }
import ./readings { Reading }
import ./ring
import ./wheel { side_of, Mm, NewtonsPerTurn, Side, Spoke, SpokeCount, WheelType }

// Positive tightens the spoke, and negative loosens it.
pub type QuarterTurns = Int where -4 <= it <= 4

pub data Turn is Json { spoke: Spoke, quarter_turns: QuarterTurns }

// Each Belief has the left side's unknowns and then the right's. For the rim's movement, in mm,
// there's one for each distance within reach. For tension, in newtons, there's just one.
pub data Estimate {
  sideways: Belief,
  roundness: Belief,
  tension: Belief,
  doubt: Doubt? = none,
  sideways_rival: Belief? = none,  // lesson.stet says what these are for
  roundness_rival: Belief? = none,
}

// Why the rim's last movement wasn't put down to the turns. Whatever else moved it may have reached
// beyond the arc, so the whole wheel has to be measured again.
pub type Doubt =
  | spoke_slipped
  | moved_the_other_way
  | moved_the_other_way_with_no_slip  // and a full set has shown none since

// The standard deviation of the difference between two readings of the same spoke's tension.
const meter_noise_n = 40.0

// A spoke whose tension changes by this much for each quarter turn has answered it, whatever the
// type guesses.
const clear_answer_n = 25

// However few spokes a wheel has, a turn may change the tension of those that are this far away.
const elastic_reach = 3

// How wrong a first guess may be, as a share of it: for the whole wheel, for one side, and in the
// shape of the bend.
const wheel_doubt = 0.6
const side_doubt = 0.3
const shape_doubt = 0.25

// The first guess is a bump that's `peak` at the spoke, and fades out just past `reach`.
fn first_belief(left_peak: F64, right_peak: F64, reach: Size) -> Belief {
  width = F64(reach + 1)
  var unknowns = List<(Side, F64, F64)>()
  for (side, peak) in [(Side.left, left_peak), (Side.right, right_peak)] {
    for distance in 0..=reach { unknowns.push((side, peak, F64(distance) / width)) }
  }

  covariance = unknowns.map(((side, peak, at)) => {
    unknowns.map(((other_side, other_peak, other_at)) => {
      scale = wheel_doubt.powi(2) + if side == other_side { side_doubt.powi(2) } else { 0.0 }
      shape = shape_doubt.powi(2) * (-4.0 * (at - other_at).powi(2)).exp()
      peak * other_peak * (scale * bump(at) * bump(other_at) + shape)
    })
  })

  Belief { means: unknowns.map(((_, peak, at)) => peak * bump(at)), covariance }
}

fn bump(at: F64) -> F64 { (1.0 - at * at).powi(2) }

// Tightening a spoke pulls the rim toward its own flange, and in toward the hub.
pub fn Estimate.new(wheel_type: WheelType) -> Estimate {
  guess = wheel_type.quarter_turn
  reach = ring.reach(wheel_type.spokes)
  Estimate {
    sideways: first_belief(-F64(guess.sideways_mm), F64(guess.sideways_mm), reach),
    roundness: first_belief(-F64(guess.roundness_mm), -F64(guess.roundness_mm), reach),
    tension: first_tension_belief(guess.tension_n),
  }
}

// A very low guess is doubted by more than its share, or the meter's noise would outweigh any
// answer.
fn first_tension_belief(guess: NewtonsPerTurn) -> Belief {
  doubted = F64(max(guess, clear_answer_n))
  Belief { ..first_belief(doubted, doubted, 0), means: [F64(guess), F64(guess)] }
}

fn position(side: Side, distance: Size, reach: Size) -> Int { Int(side) * (reach + 1) + distance }

pub data Movement { sideways_mm: F64, roundness_mm: F64 }

// Returns how far tightening a spoke by a quarter turn moves the rim, `distance` spokes away.
pub fn Estimate.movement(self, side: Side, distance: Size, count: SpokeCount) -> Movement {
  reach = ring.reach(count)
  if distance > reach { return Movement { sideways_mm: 0.0, roundness_mm: 0.0 } }
  at = position(side, distance, reach)
  Movement { sideways_mm: @sideways.means[at], roundness_mm: @roundness.means[at] }
}

// Too low an estimate of a turn's tension would make unsafe turns look safe, so nothing less than a
// quarter of the type's guess is believed.
fn least_tension_per_turn(wheel_type: WheelType) -> NewtonsPerTurn {
  wheel_type.quarter_turn.tension_n.ceil_div(4)
}

pub fn Estimate.tension_per_turn(self, side: Side, wheel_type: WheelType) -> NewtonsPerTurn {
  claim 4 * result >= wheel_type.quarter_turn.tension_n

  believed_per_turn(@tension, side, wheel_type)
}

fn believed_per_turn(tension: Belief, side: Side, wheel_type: WheelType) -> NewtonsPerTurn {
  mean = tension.means[position(side, 0, 0)]
  mean.round().to_int_clamped(least_tension_per_turn(wheel_type), 10_000)
}

// Corrects the estimate from a step's turns, if it had any. `before` is a full set, and `sent` is
// what was measured afterward. The `stale` spokes had already moved, so their changes aren't this
// step's.
pub fn Estimate.learn(
  edit self,
  turns: [Turn],
  before: [Reading],
  sent: [Reading],
  wheel_type: WheelType,
  stale: [Spoke] = [],
) {
  count = wheel_type.spokes
  comparable = sent.filter(now => not stale.has(now.spoke))

  // The other spokes' answers show what a turn really does, but a spoke's own can't excuse it.
  has_slip = comparable.any(now => {
    by_others = @tension_after(turns, before, comparable.filter(it => it != now), wheel_type)
    per_turn = believed_per_turn(by_others, side_of(now.spoke), wheel_type)
    has_slipped(turns, before[now.spoke - 1], now, per_turn, count)
  })

  @tension = @tension_after(turns, before, comparable, wheel_type)

  // The rim's movement is the sum of all the spokes' effects, so one idle turn spoils it.
  has_loose = sent.any(now => now.is_loose(wheel_type))
    or turns.any(turn => before[turn.spoke - 1].is_loose(wheel_type))

  if not has_loose and not turns.is_empty() {
    @learn_movement(Round { turns, before, after: comparable, has_slip, wheel_type })
  }

  if has_slip {
    @doubt = :spoke_slipped
  } else if comparable.size == count and @doubt is some(:moved_the_other_way) {
    @doubt = :moved_the_other_way_with_no_slip
  }
}

fn Estimate.tension_after(
  self,
  turns: [Turn],
  before: [Reading],
  after: [Reading],
  wheel_type: WheelType,
) -> Belief {
  var tension = copy @tension
  for now in after {
    turn = turns.first_where(made => made.spoke == now.spoke) else continue
    was = before[now.spoke - 1]
    if is_typical(turn, was, now, wheel_type) {
      own_turns = turns_by_position(turns, now.spoke, 0, wheel_type.spokes)
      tension.observe(own_turns, F64(now.tension_n - was.tension_n), meter_noise_n)
    }
  }

  tension
}

fn quarters_on(spoke: Spoke, turns: [Turn]) -> Int {
  turns.sum(turn => if turn.spoke == spoke { turn.quarter_turns } else { 0 })
}

// Returns whether a spoke has lost more tension than the turns explain. On an elastic rim, a turn
// either way on a spoke nearby may take as much from this one as loosening it would. And whatever
// the rim, the meter is noisy, and its own loosening may do twice as much as is believed.
fn has_slipped(
  turns: [Turn],
  was: Reading,
  now: Reading,
  per_turn: NewtonsPerTurn,
  count: SpokeCount,
) -> Bool {
  reach = max(ring.reach(count), elastic_reach)
  quarters_nearby = turns
    .filter(turn => 0 < ring.distance(turn.spoke, now.spoke, count) <= reach)
    .sum(turn => turn.quarter_turns.abs())

  loosened = max(-quarters_on(now.spoke, turns), 0)
  lost_n = was.tension_n - now.tension_n
  lost_n > (loosened + quarters_nearby) * per_turn
    and F64(lost_n - 2 * loosened * per_turn) > max(3.0 * meter_noise_n, F64(2 * per_turn))
}

// Returns how many quarter turns' worth of tension a spoke has lost, apart from its own turn. One
// that slips as it's loosened inflates the estimate, so it's judged by the guess or the other
// side's estimate if that's less.
fn Estimate.quarters_lost(self, round: Round, now: Reading) -> F64 {
  quarters = quarters_on(now.spoke, round.turns)
  per_turn = if quarters < 0 {
    min(min(@tension.means[0], @tension.means[1]), F64(round.wheel_type.quarter_turn.tension_n))
  } else {
    @tension.means[position(side_of(now.spoke), 0, 0)]
  }

  F64(quarters) - F64(now.tension_n - round.before[now.spoke - 1].tension_n) / per_turn
}

// Returns whether some spoke has lost enough tension, slip or no slip, to undo half of what the
// turns would do to the rim. Then it may be why the rim moved the other way.
fn Estimate.may_hide_slip(self, round: Round, guess: Belief, gauge: fn(Reading) -> Mm) -> Bool {
  of_turns = agreement(guess, round.changes(round.turns, gauge))
  round.after.any(now => {
    lost = @quarters_lost(round, now)
    quarter = [Turn { spoke: now.spoke, quarter_turns: 1 }]
    lost > 0.0 and lost * agreement(guess, round.changes(quarter, gauge)) / of_turns >= 0.5
  })
}

// `before` is a full set, and `after` has the readings that can be compared with it.
data Round {
  turns: [Turn],
  before: [Reading],
  after: [Reading],
  has_slip: Bool,
  wheel_type: WheelType,
}

// A slip goes unnoticed if the turns might explain it, or its spoke wasn't measured. So one round
// never reverses the way that a turn is believed to move the rim. But a gauge may really read the
// other way. A later round can show that, once a full set has shown no slip.
fn Estimate.learn_movement(edit self, round: Round) {
  guess = Estimate(round.wheel_type)
  sideways = @lesson(round, guess.sideways, it => it.sideways_mm)
  roundness = @lesson(round, guess.roundness, it => it.roundness_mm)
  may_reverse = @doubt is some(:moved_the_other_way_with_no_slip)
  doubts_sideways = sideways.teach(edit @sideways, edit @sideways_rival, may_reverse)
  doubts_roundness = roundness.teach(edit @roundness, edit @roundness_rival, may_reverse)
  @doubt = if doubts_sideways or doubts_roundness { :moved_the_other_way } else { none }
}

fn Estimate.lesson(self, round: Round, guess: Belief, gauge: fn(Reading) -> Mm) -> Lesson {
  slip: Slip = if round.has_slip {
    :seen
  } else if @may_hide_slip(round, guess, gauge) {
    :possible
  } else {
    :ruled_out
  }

  Lesson { changes: round.changes(round.turns, gauge), guess, slip }
}

// Returns how far this gauge moved at each spoke that these turns reach.
fn Round.changes(self, turns: [Turn], gauge: fn(Reading) -> Mm) -> List<Change> {
  count = @wheel_type.spokes
  @after
    .map(now => Change {
      weights: turns_by_position(turns, now.spoke, ring.reach(count), count),
      mm: F64(gauge(now) - gauge(@before[now.spoke - 1])),
    })
    .filter(change => change.weights.any(quarters => quarters != 0.0))
}

// Returns false for a spoke that was slack, or that hardly answered its turn, as when its nipple is
// stripped. Neither says what a turn does to the other spokes.
fn is_typical(turn: Turn, before: Reading, after: Reading, wheel_type: WheelType) -> Bool {
  is_taut = 2 * min(before.tension_n, after.tension_n) >= wheel_type.limits(turn.spoke).min
  answer = (after.tension_n - before.tension_n) * turn.quarter_turns.sign()
  least = min(least_tension_per_turn(wheel_type), clear_answer_n)
  is_taut and answer >= least * turn.quarter_turns.abs()
}

// Adds up the quarter turns that were made on each side, at each distance from this spoke.
fn turns_by_position(turns: [Turn], spoke: Spoke, reach: Size, count: SpokeCount) -> List<F64> {
  var totals = List.filled(2 * (reach + 1), 0.0)
  for turn in turns {
    distance = ring.distance(turn.spoke, spoke, count)
    if distance > reach { continue }
    totals[position(side_of(turn.spoke), distance, reach)] += F64(turn.quarter_turns)
  }

  totals
}

// An estimate, as people are shown it. Each list starts at the turned spoke, and goes on to the
// spokes that are 1, 2 and more away from it.
pub data Summary is Json { left_spoke: Effect, right_spoke: Effect }
pub data Effect { sideways_mm: List<Mm>, roundness_mm: List<Mm>, tension_n: NewtonsPerTurn }

pub fn Estimate.summary(self, wheel_type: WheelType) -> Summary {
  Summary { left_spoke: @effect(:left, wheel_type), right_spoke: @effect(:right, wheel_type) }
}

fn Estimate.effect(self, side: Side, wheel_type: WheelType) -> Effect {
  count = wheel_type.spokes
  movements = List.filled_by(ring.reach(count) + 1, distance => @movement(side, distance, count))
  Effect {
    sideways_mm: movements.map(movement => rounded(movement.sideways_mm)),
    roundness_mm: movements.map(movement => rounded(movement.roundness_mm)),
    tension_n: @tension_per_turn(side, wheel_type),
  }
}

fn rounded(mm: F64) -> Mm {
  Mm.from_float(mm, :half_even) else panic("each reading moves an estimate only so far")
}
