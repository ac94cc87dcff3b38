// The judges of a job's tasks, readings and verdicts. They say what's right, for claims and for
// `State.rules`. The code that they judge mustn't use them to do its work, or one mistake would be
// in both. feedback.stet, job.stet and readings.stet have the judges of their own functions.
import ./estimate { Estimate, Summary }
import ./readings { is_up_to_standard, Reading }
import ./ring
import ./task { Adjustment, Task, Verdict }
import ./wheel { Side, Spoke, SpokeCount, WheelType }

// What a mechanic is promised about any adjustments: there are just a few, each is for a different
// spoke, and each is harmless.
pub fn are_safe(
  adjustments: [Adjustment],
  readings: [Reading],
  wheel_type: WheelType,
  estimate: Estimate,
) -> Bool {
  adjustments.size <= 4
    and every i in 0..adjustments.size {
      every j in 0..i { adjustments[i].spoke != adjustments[j].spoke }
    }
    and every _, made in adjustments { is_harmless(made, readings, wheel_type, estimate) }
}

// A spoke that's within its limits is predicted to stay within them. One that isn't moves toward
// them, and not out the other side. However low the estimate has fallen, the prediction allows for
// at least a quarter of the type's guess.
fn is_harmless(
  adjustment: Adjustment,
  readings: [Reading],
  wheel_type: WheelType,
  estimate: Estimate,
) -> Bool {
  Adjustment { spoke, quarter_turns, predicted_tension_n } = adjustment
  reading = readings.get(spoke - 1) else return false
  side: Side = if spoke % 2 == 1 { :right } else { :left }
  limits = if side is :right { wheel_type.right_tension_n } else { wheel_type.left_tension_n }
  per_turn = estimate.tension_per_turn(side, wheel_type)
  reading.spoke == spoke
    and quarter_turns != 0
    and 4 * per_turn >= wheel_type.quarter_turn.tension_n
    and predicted_tension_n == reading.tension_n + quarter_turns * per_turn
    and min(limits.min, reading.tension_n)
      <= predicted_tension_n
      <= max(limits.max, reading.tension_n)
}

pub fn turns_none_of(adjustments: [Adjustment], left_alone: [Spoke]) -> Bool {
  every _, made in adjustments { not left_alone.has(made.spoke) }
}

// Returns whether `measure` has each turned spoke and every other that its turn is taken to move,
// and no spoke that the wheel lacks.
pub fn covers(measure: [Spoke], adjustments: [Adjustment], count: SpokeCount) -> Bool {
  every _, spoke in measure { spoke <= count } and every _, made in adjustments {
    made.spoke <= count and every spoke in 1..=count {
      ring.distance(made.spoke, spoke, count) > ring.reach(count) or measure.has(spoke)
    }
  }
}

// A task asks for every spoke that its turns move. With no turns, it asks for the whole wheel,
// and one that asks for repairs has no turns.
pub fn asks_enough(task: Task, count: SpokeCount) -> Bool {
  covers(task.measure, task.adjustments, count)
    and (not task.adjustments.is_empty() or every spoke in 1..=count { task.measure.has(spoke) })
    and (task.repair.is_empty() or task.adjustments.is_empty())
}

// The repairs include every spoke that reads loose, and any other is stuck.
pub spec fn are_due(
  repairs: [Spoke],
  readings: [Reading],
  stuck: [Spoke],
  wheel_type: WheelType,
) -> Bool {
  every it in readings { not reads_loose(it, wheel_type) or repairs.has(it.spoke) }
    and every spoke in repairs {
      stuck.has(spoke) or any it in readings { it.spoke == spoke and reads_loose(it, wheel_type) }
    }
}

fn reads_loose(it: Reading, wheel_type: WheelType) -> Bool {
  limits = if it.spoke % 2 == 1 { wheel_type.right_tension_n } else { wheel_type.left_tension_n }
  10 * it.tension_n < limits.min
}

// An answer has one reading for each spoke that was asked for, and may have one for any other.
pub fn is_answered_by(task: Task, sent: [Reading], count: SpokeCount) -> Bool {
  every _, spoke in task.measure { has_reading(sent, spoke) } and every i in 0..sent.size {
    sent[i].spoke <= count and every j in 0..i { sent[i].spoke != sent[j].spoke }
  }
}

pub fn has_reading(readings: [Reading], spoke: Spoke) -> Bool {
  any _, reading in readings { reading.spoke == spoke }
}

// The spokes that were measured have their new readings, and the others keep their old ones.
pub fn takes_in(before: [Reading], sent: [Reading], after: [Reading], count: SpokeCount) -> Bool {
  every _, reading in sent { after.get(reading.spoke - 1) == some(reading) }
    and every spoke in 1..=count {
      has_reading(sent, spoke) or after.get(spoke - 1) == before.get(spoke - 1)
    }
}

// A verdict rests on readings that were sent together and cover every spoke, and it's a pass just
// when they're up to standard. They're the ones that are recorded.
pub spec fn follows_from(
  verdict: Verdict,
  sent: [Reading],
  recorded: [Reading],
  wheel_type: WheelType,
) -> Bool {
  is_permutation(recorded, sent)
    and recorded.size == wheel_type.spokes
    and every i in 0..recorded.size { recorded[i].spoke == i + 1 }
    and (verdict is :passed) == is_up_to_standard(sent, wheel_type)
}

// A wheel that fails is put down to its rim only if no spoke is loose or stuck, and some spoke has
// room for a quarter turn by the estimate that's recorded with the verdict.
pub fn is_fair(
  verdict: Verdict,
  readings: [Reading],
  stuck: [Spoke],
  wheel_type: WheelType,
  estimate: Summary,
) -> Bool {
  match verdict {
    :passed => true
    :check_spokes(:loose_spokes) => has_loose_spoke(readings, wheel_type)
    :check_spokes(:stuck_spokes) =>
      not stuck.is_empty() and not has_loose_spoke(readings, wheel_type)
    :check_spokes(:no_room_to_turn) => stuck.is_empty()
      and not has_loose_spoke(readings, wheel_type)
      and not has_room(readings, wheel_type, estimate)
    :replace_rim(_) => stuck.is_empty()
      and not has_loose_spoke(readings, wheel_type)
      and has_room(readings, wheel_type, estimate)
  }
}

fn has_loose_spoke(readings: [Reading], wheel_type: WheelType) -> Bool {
  any _, it in readings { reads_loose(it, wheel_type) }
}

// Some spoke could take a quarter turn, one way or the other, without passing the limit ahead of
// it.
fn has_room(readings: [Reading], wheel_type: WheelType, estimate: Summary) -> Bool {
  any _, it in readings {
    (limits, per_turn) = if it.spoke % 2 == 1 {
      (wheel_type.right_tension_n, estimate.right_spoke.tension_n)
    } else {
      (wheel_type.left_tension_n, estimate.left_spoke.tension_n)
    }

    limits.max - it.tension_n >= per_turn or it.tension_n - limits.min >= per_turn
  }
}
