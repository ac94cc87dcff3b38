// Whether a job's rounds are getting anywhere, as its full sets show.
import ./readings { Reading }
import ./score
import ./wheel { SpokeCount, WheelType }

// A wheel is given up once it hasn't clearly improved for this many rounds.
pub const patience = 10

// The share by which it has to improve. That's 5%, or less on a wheel of over 32 spokes, since a
// round reaches less of it.
fn clear_progress(count: SpokeCount) -> F64 { 0.05 * 32.0 / F64(max(count, 32)) }

// A wheel that has become this much worse than its best may need all of its rounds just to get
// back, so it starts afresh when they run out. The limit on that is what makes every job end.
const setback = 0.1
const most_fresh_starts = 2

// The last full set that was clearly better than those before it, or from which the job started
// afresh.
pub data Milestone { round: Size, cost: F64, was_set_back: Bool = false, fresh_starts: Size = 0 }

pub fn Milestone.new(round: Size, readings: [Reading], wheel_type: WheelType) -> Milestone {
  Milestone { round, cost: score.total_cost(readings, wheel_type) }
}

pub fn Milestone.has_run_out(self, round: Size) -> Bool { round - @round >= patience }

// Returns the milestone to beat after the full set that `now` was made from.
pub fn Milestone.after(self, now: Milestone, count: SpokeCount) -> Milestone {
  if now.cost < @cost * (1.0 - clear_progress(count)) {
    return Milestone { ..now, fresh_starts: @fresh_starts }
  }

  was_set_back = @was_set_back or now.cost > @cost * (1.0 + setback)
  if was_set_back and @has_run_out(now.round) and @fresh_starts < most_fresh_starts {
    return Milestone { ..now, fresh_starts: @fresh_starts + 1 }
  }

  Milestone { ..self, was_set_back }
}
