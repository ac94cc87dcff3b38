// What has been learned about how many newtons a quarter turn adds to its own spoke.
import ./belief { Belief }
import ./readings { Reading }
import ./response
import ./round { Round }
import ./wheel { NewtonsPerTurn, Side, Spoke, WheelType }

// The standard deviation of the difference between two readings of the same spoke's tension.
pub const meter_noise_n = 40.0

// A spoke whose tension changes by this much for each quarter turn has answered it, whatever the
// type guesses.
const clear_answer_n = 25

// A very low guess gets more than its share of spread, or the meter's noise would outweigh any
// answer.
pub fn first_belief(guess: NewtonsPerTurn) -> Belief {
  scale = F64(max(guess, clear_answer_n))
  Belief { ..response.first_belief(scale, scale, reach: 0), means: [F64(guess), F64(guess)] }
}

// Too low an estimate of a turn's tension would make unsafe turns look safe, so nothing less than a
// quarter of the type's guess is believed.
fn least_per_turn(wheel_type: WheelType) -> NewtonsPerTurn {
  wheel_type.quarter_turn.tension_n.ceil_div(4)
}

pub fn per_turn(belief: Belief, side: Side, wheel_type: WheelType) -> NewtonsPerTurn {
  response.per_turn(belief, side).round().to_int_clamped(least_per_turn(wheel_type), 10_000)
}

// Returns the belief as the round's turned spokes correct it, apart from any that's `left_out`.
pub fn corrected(belief: Belief, round: Round, left_out: Spoke? = none) -> Belief {
  var learned = copy belief
  for now in round.after {
    if left_out == now.spoke or not has_typical_answer(round, now) { continue }
    own_turns =
      response.turns_by_position(round.turns, now.spoke, reach: 0, round.wheel_type.spokes)
    learned.observe(own_turns, F64(round.gained_n(now)), meter_noise_n)
  }

  learned
}

// Returns false for a spoke that wasn't turned, was slack, or hardly answered its turn, as when its
// nipple is stripped. None of those says what a turn does to the other spokes.
fn has_typical_answer(round: Round, now: Reading) -> Bool {
  quarters = round.quarters_on(now.spoke)
  if quarters == 0 { return false }

  lowest_n = min(round.before[now.spoke - 1].tension_n, now.tension_n)
  is_taut = 2 * lowest_n >= round.wheel_type.limits(now.spoke).min
  least = min(least_per_turn(round.wheel_type), clear_answer_n)
  is_taut and round.gained_n(now) * quarters.sign() >= least * quarters.abs()
}
