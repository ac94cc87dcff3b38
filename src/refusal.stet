// Why a step may be refused, and the check on its readings. feedback.stet checks its lists.
import ./judges { is_answered_by }
import ./readings { Reading }
import ./task { Task }
import ./wheel { Spoke, SpokeCount }

pub type Refusal =
  | no_such_spoke(Int)
  | measured_twice(Spoke)
  | not_measured(Spoke)
  | listed_twice(Int)

// Readings may cover more spokes than the task asked for, but not fewer.
pub fn check_readings(task: Task, sent: [Reading], count: SpokeCount) {
  claim succeeds == is_answered_by(task, sent, count)

  var measured = Set<Spoke>()
  for at, reading in sent {
    invariant every i in 0..at { measured.has(sent[i].spoke) and sent[i].spoke <= count }
    invariant every spoke in measured {
      any i in 0..at { sent[i].spoke == spoke }
    }

    if reading.spoke > count { fail Refusal.no_such_spoke(reading.spoke) }
    if measured.has(reading.spoke) { fail Refusal.measured_twice(reading.spoke) }
    measured.add(reading.spoke)
  }

  for spoke in task.measure {
    if not measured.has(spoke) { fail Refusal.not_measured(spoke) }
  }
}
