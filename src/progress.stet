// Whether a job's rounds are getting anywhere, as its full sets show.
import ./readings { Reading }
import ./score
import ./wheel { SpokeCount, WheelType }

// A wheel is given up once it hasn't clearly improved for this many rounds.
pub const patience = 10

// The share by which it has to improve. That's 5%, or less on a wheel of over 32 spokes, since a
// round reaches less of it.
fn clear_progress(count: SpokeCount) -> F64 { 0.05 * 32.0 / F64(max(count, 32)) }

// A wheel that has become this much worse than its best may need all of its rounds just to get
// back, so it starts afresh when they run out. The limit on that is what makes every job end.
const setback = 0.1
const most_fresh_starts = 2

// The round at which the wheel last clearly improved, or the job started afresh, and the figures to
// beat. Moving many spokes into their limits bends the rim on the way, and the cost may then stand
// still for a long time. So it's progress to beat either figure.
pub data Milestone {
  round: Size,
  cost: F64,
  newtons_outside: F64 = F64.infinity(),  // how far the spokes are outside their limits, in all
  was_set_back: Bool = false,
  fresh_starts: Size = 0,
}

pub fn Milestone.new(round: Size, readings: [Reading], wheel_type: WheelType) -> Milestone {
  newtons_outside = readings.sum(it => {
    limits = wheel_type.limits(it.spoke)
    F64(max(max(limits.min - it.tension_n, it.tension_n - limits.max), 0))
  })

  Milestone { round, cost: score.total_cost(readings, wheel_type), newtons_outside }
}

pub fn Milestone.has_run_out(self, round: Size) -> Bool { round - @round >= patience }

// Returns the milestone to beat after the full set that `now` was made from.
pub fn Milestone.after(self, now: Milestone, count: SpokeCount) -> Milestone {
  share_left = 1.0 - clear_progress(count)
  if now.cost < @cost * share_left or now.newtons_outside < @newtons_outside * share_left {
    return Milestone {
      round: now.round,
      cost: min(@cost, now.cost),
      newtons_outside: min(@newtons_outside, now.newtons_outside),
      was_set_back: false,
      fresh_starts: @fresh_starts,
    }
  }

  was_set_back = @was_set_back or now.cost > @cost * (1.0 + setback)
  if was_set_back and @has_run_out(now.round) and @fresh_starts < most_fresh_starts {
    return Milestone { ..now, fresh_starts: @fresh_starts + 1 }
  }

  Milestone { ..self, was_set_back }
}
