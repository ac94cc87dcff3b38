// What's true of a job's whole history, where `State.rules` looks at one change at a time. Nothing
// here runs: a new store is proved to start out this way, and each change to keep it so.
import ./job { Job, Step }
import ./judges { asks_enough, has_reading }
import ./readings { Reading }
import ./ring
import ./state { goes_by_steps, heeds_steps, State }
import ./wheel { Spoke, SpokeCount }

// Every job has as many saved steps as it has done, and there are no others.
pub spec fn counts_steps(state: State) -> Bool {
  every id: Text {
    state.steps.count_in(:under(id)) == (state.jobs.row(id)?.steps_done else 0)
  }
}

// Every open job plans from readings that were taken after their spokes were last turned, whether
// or not that was asked for, and after the wheel's last repair.
pub spec fn has_fresh_readings(state: State) -> Bool {
  every id: Text {
    if state.jobs.row(id) is some(job) { is_fresh(state, id, job) }
  }
}

// A spoke that any of a job's steps reported stuck is among its stuck spokes, unless a later step
// repaired it. `State.rules` keeps those from being turned, and their rim from being condemned.
pub spec fn remembers_stuck_spokes(state: State) -> Bool {
  every id: Text {
    if state.jobs.row(id) is some(job) { remembers(state, id, job) }
  }
}

pub proof fn new_store_is_sound() {
  claim counts_steps(State {}) and has_fresh_readings(State {}) and remembers_stuck_spokes(State {})
}

// Only the first step, which turns nothing and asks for every spoke, may start without readings. A
// job with stale readings asks for no turns, and so for every spoke.
spec fn is_fresh(state: State, id: Text, job: Job) -> Bool {
  :open(truing) = job.stage else return true
  count = job.wheel_type.spokes
  asks_enough(truing.task, count)
    and (truing.stale.is_empty() or truing.task.adjustments.is_empty())
    and if job.steps_done == 0 {
      truing.task.adjustments.is_empty()
    } else {
      every spoke in 1..=count {
        truing.latest.get(spoke - 1) is some(reading)
          and reading.spoke == spoke
          and still_stands(state, id, job.steps_done, reading, truing.stale.has(spoke), count)
      }
    }
}

// The reading is in one of the job's saved steps, and so was taken after that step's turns. No
// later step has measured its spoke again, or turned it, or turned another within reach of it, or
// reported a repair. Only a reading that's known to be stale may have been moved by a turn in
// `made`.
spec fn still_stands(
  state: State,
  id: Text,
  steps_done: Size,
  reading: Reading,
  is_stale: Bool,
  count: SpokeCount,
) -> Bool {
  any taken in 1..=steps_done {
    state.steps.row((id, taken)) is some(step)
      and step.readings.has(reading)
      and every later in taken + 1..=steps_done {
        state.steps.row((id, later)) is some(next)
          and leaves_alone(next, reading.spoke, count)
          and (is_stale or not next.feedback.moves(reading.spoke, count))
      }
  }
}

spec fn leaves_alone(step: Step, spoke: Spoke, count: SpokeCount) -> Bool {
  spoke <= count
    and step.feedback.repaired.is_empty()
    and not has_reading(step.readings, spoke)
    and every made in step.task.adjustments {
      made.spoke <= count and ring.distance(made.spoke, spoke, count) > ring.reach(count)
    }
}

spec fn keeps_steps(before: State, after: State) -> Bool {
  every id: Text {
    every number: Int {
      if before.steps.row((id, number)) is some(step) {
        after.steps.row((id, number)) == some(step)
      }
    }
  }
}

// What the rules say of a job's row, if a change leaves one under this id.
spec fn follows_rules(before: State, after: State, id: Text) -> Bool {
  job = after.jobs.row(id) else return true
  :open(truing) = job.stage else return true
  was = before.jobs.row(id)
  if identical(was, some(job)) { return true }
  goes_by_steps(was, job, after.steps.row((id, job.steps_done)))
    and asks_enough(truing.task, job.wheel_type.spokes)
    and (truing.stale.is_empty() or truing.task.adjustments.is_empty())
    and match was {
      some(earlier) => earlier.wheel_type == job.wheel_type
      none => truing.task.adjustments.is_empty()
    }
}

// Freshness follows from the rules alone, whatever the routes do. A step's readings cover all that
// its adjustments moved, so any spoke that it didn't measure was left alone or is marked as stale.
// The step after that measures every spoke.
pub proof fn rules_keep_readings_fresh(before: State, after: State) {
  claim if has_fresh_readings(before)
      and keeps_steps(before, after)
      and every id: Text { follows_rules(before, after, id) } {
    has_fresh_readings(after)
  } by {
    prove every id: Text {
      if after.jobs.row(id) is some(job) { is_fresh(after, id, job) }
    }
  }
}

spec fn remembers(state: State, id: Text, job: Job) -> Bool {
  every number in 1..=job.steps_done {
    state.steps.row((id, number)) is some(step) and every spoke in 1..=job.wheel_type.spokes {
      not step.feedback.stuck.has(spoke)
        or job.stuck_spokes.has(spoke)
        or any later in number + 1..=job.steps_done {
          state.steps.row((id, later)) is some(next) and next.feedback.repaired.has(spoke)
        }
    }
  }
}

// What the rules say of a job's stuck spokes, if a change leaves one under this id.
spec fn heeds_rules(before: State, after: State, id: Text) -> Bool {
  job = after.jobs.row(id) else return true
  was = before.jobs.row(id)
  if identical(was, some(job)) { return true }
  last_step = after.steps.row((id, job.steps_done))
  goes_by_steps(was, job, last_step)
    and heeds_steps(was, job, last_step)
    and if was is some(earlier) { earlier.wheel_type == job.wheel_type } else { true }
}

pub proof fn rules_remember_stuck_spokes(before: State, after: State) {
  claim if remembers_stuck_spokes(before)
      and keeps_steps(before, after)
      and every id: Text { heeds_rules(before, after, id) } {
    remembers_stuck_spokes(after)
  }
}
