// Slips and reversals. When the rim moves the wrong way, either a spoke has gone slack by itself,
// which must teach nothing, or a gauge really reads the other way, which has to be learned. This
// file has the whole rule for telling them apart, and lesson.stet does only what it allows.
//
// 1. A spoke has slipped if it loses more tension than the turns explain (`find_slip`). That round
//    doesn't correct the estimate of the rim's movement, and counts only for a rival that doesn't
//    reverse it.
// 2. A slip can hide among the turns, or outside the arc. So one round never reverses the estimate.
//    That takes a rival which two rounds favor, and in neither of them may lost tension or turns
//    that cancel out be what moved the rim (`trust_in`).
// 3. After a slip, or a round that moves the rim the other way, the job is in doubt and asks for a
//    full set. A rival that would reverse the estimate lasts only if that set shows no slip
//    (`doubt_after`).
//
// README.md says what this can't tell apart, under "How a job learns".
import ./belief { dot, Belief }
import ./readings { Reading }
import ./response { agreement, changes_near, Motion }
import ./ring
import ./round { Round, Turn }
import ./tension { meter_noise_n }
import ./wheel { side_of }

// What a step's tensions show. Only a full set can show `none_anywhere`.
pub type Slip = seen | none_in_arc | none_anywhere

// However few spokes a wheel has, a turn may change the tension of those that are this far away.
const elastic_reach = 3

// A loss has to be over both of these to be a slip.
const most_noise_n = 3.0 * meter_noise_n
const most_unexplained_quarters = 2

// Loosening a spoke may take this many times as much from it as is believed.
const loosening_margin = 2

// `tension_belief` is from before the round.
pub fn find_slip(round: Round, tension_belief: Belief) -> Slip {
  if round.after.any(now => has_slipped(round, now, tension_belief)) { return :seen }
  if round.has_every_spoke() { :none_anywhere } else { :none_in_arc }
}

fn has_slipped(round: Round, now: Reading, tension_belief: Belief) -> Bool {
  // The other spokes' answers show what a turn really does, but a spoke's own can't excuse it.
  by_others = tension.corrected(tension_belief, round, left_out: now.spoke)
  per_turn = tension.per_turn(by_others, side_of(now.spoke), round.wheel_type)

  // On an elastic rim, a turn either way on a spoke nearby may take as much from this one as
  // loosening it would.
  count = round.wheel_type.spokes
  reach = max(ring.reach(count), elastic_reach)
  quarters_nearby = round.turns
    .filter(turn => 0 < ring.distance(turn.spoke, now.spoke, count) <= reach)
    .sum(turn => turn.quarter_turns.abs())

  loosened = max(-round.quarters_on(now.spoke), 0)
  lost_n = -round.gained_n(now)
  unexplained_n = lost_n - loosening_margin * loosened * per_turn
  lost_n > (loosened + quarters_nearby) * per_turn
    and F64(unexplained_n) > most_noise_n
    and unexplained_n > most_unexplained_quarters * per_turn
}

// What one gauge's readings in a round are allowed to teach.
pub data Trust {
  may_correct: Bool,         // the belief, so long as that doesn't reverse it
  may_keep_reversal: Bool,   // an earlier round's rival that would reverse the belief
  may_favor_reversal: Bool,  // by giving such a rival, or by letting one take over
}

// `doubt` is from before the round, and `tension_belief` from after it.
pub fn trust_in(
  round: Round,
  motion: Motion,
  slip: Slip,
  doubt: Doubt?,
  tension_belief: Belief,
) -> Trust {
  Trust {
    may_correct: slip is not :seen,
    may_keep_reversal: doubt is some(:moved_the_other_way_with_no_slip),
    may_favor_reversal: slip is not :seen
      and not turns_cancel_out(motion)
      and not may_hide_slip(round, motion, tension_belief),
  }
}

// Turns cancel out if their effects, all pulling the same way, would be this many times as large.
const canceling_ratio = 3.0

// Such turns may move the rim either way, by which side happens to pull harder.
fn turns_cancel_out(motion: Motion) -> Bool {
  sizes = motion.guess.means.map(mm => mm.abs())
  net = motion.changes.sum(change => dot(motion.guess.means, change.weights).abs())
  gross = motion.changes.sum(change => dot(sizes, change.weights.map(quarters => quarters.abs())))
  canceling_ratio * net <= gross
}

// A spoke whose lost tension could undo this share of what the turns would do to the rim may be why
// it moved the other way, even if the loss is too small to count as a slip.
const hidden_slip_share = 0.5

fn may_hide_slip(round: Round, motion: Motion, tension_belief: Belief) -> Bool {
  of_turns = agreement(motion.guess, motion.changes)
  round.after.any(now => {
    lost = quarters_lost(round, now, tension_belief)
    quarter = [Turn { spoke: now.spoke, quarter_turns: 1 }]
    lost > 0.0
      and lost * agreement(motion.guess, changes_near(quarter, round, motion.gauge)) / of_turns
        >= hidden_slip_share
  })
}

// Returns how many quarter turns' worth of tension a spoke has lost, apart from its own turn. One
// that slips as it's loosened inflates the estimate, so it's judged by the guess or the other
// side's estimate if that's less.
fn quarters_lost(round: Round, now: Reading, tension_belief: Belief) -> F64 {
  quarters = round.quarters_on(now.spoke)
  per_turn = if quarters < 0 {
    lower = min(response.per_turn(tension_belief, :left), response.per_turn(tension_belief, :right))
    min(lower, F64(round.wheel_type.quarter_turn.tension_n))
  } else {
    response.per_turn(tension_belief, side_of(now.spoke))
  }

  F64(quarters) - F64(round.gained_n(now)) / per_turn
}

// How a round seems to have moved the rim. It's `unknown` if the step had no turns, or a slip or a
// loose spoke spoiled it.
pub type Direction = as_believed | the_other_way | unknown

// Why the rim's last movement wasn't put down to the turns. Whatever else moved it may have reached
// beyond the arc, so the whole wheel has to be measured again. This is saved with an open job.
pub type Doubt =
  | spoke_slipped
  | moved_the_other_way
  | moved_the_other_way_with_no_slip  // and a full set has shown none since

// The first row that fits applies.
pub table doubt_after(doubt: Doubt?, slip: Slip, direction: Direction) -> Doubt? {
  _                          | :seen          | _              => :spoke_slipped
  _                          | _              | :as_believed   => none
  _                          | :none_in_arc   | :the_other_way => :moved_the_other_way
  _                          | :none_anywhere | :the_other_way => :moved_the_other_way_with_no_slip
  some(:moved_the_other_way) | :none_anywhere | :unknown       => :moved_the_other_way_with_no_slip
  _                          | _              | :unknown       => doubt
}
