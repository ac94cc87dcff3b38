// One wheel's visit to the workshop, as it's stored.
import json { Json }
import ./estimate { Summary }
import ./feedback { Feedback }
import ./judges {
  are_safe, asks_enough, follows_from, is_answered_by, is_fair, takes_in, turns_none_of,
}
import ./readings { is_up_to_standard, Reading }
import ./task { Task, Verdict }
import ./truing { Truing }
import ./wheel { Name, Spoke, WheelType }

// Who did something, and when. It has the name too, since records outlast accounts.
pub data Stamp is Json { mechanic_id: Text, mechanic_name: Text, at: Moment }

// A pass record, or a recommendation to check the spokes or replace the rim, with the full set that
// it rests on.
pub data Report { verdict: Verdict, readings: List<Reading>, estimate: Summary, by: Stamp }

pub type Stage = open(Truing) | finished(Report) | canceled(Stamp)

pub data Job {
  wheel: Name,
  wheel_type_id: Text,
  wheel_type: WheelType,  // as it was at the start, so that a report says what it was judged by
  started: Stamp,
  steps_done: Size = 0,
  stuck_spokes: List<Spoke> = [],
  repaired_spokes: List<Spoke> = [],
  stage: Stage,
}

// A task, and what was sent once it was done.
pub data Step { task: Task, readings: List<Reading>, feedback: Feedback = Feedback {}, by: Stamp }

pub type Conflict = has_ended | wrong_step(Int)

pub fn Job.new(wheel: Name, wheel_type_id: Str, wheel_type: WheelType, started: Stamp) -> Job {
  Job { wheel, wheel_type_id, wheel_type, started, stage: :open(Truing(wheel_type)) }
}

pub fn Job.next_step(self) -> Int { @steps_done + 1 }

// A spoke is stuck from the step that reports it until one that repairs it, and no repair is
// forgotten. This judges `Job.submit`, in a claim and in `State.rules`.
pub fn heeds(feedback: Feedback, before: Job, after: Job) -> Bool {
  every spoke in 1..=after.wheel_type.spokes {
    is_repaired = feedback.repaired.has(spoke)
    stays_stuck = before.stuck_spokes.has(spoke) and not is_repaired
    after.stuck_spokes.has(spoke) == (feedback.stuck.has(spoke) or stays_stuck)
      and after.repaired_spokes.has(spoke) == (is_repaired or before.repaired_spokes.has(spoke))
  }
}

// Readings name the step that they answer. Without that, a set that was sent twice, or by a second
// mechanic, would count as taken after adjustments that nobody had made yet.
pub fn Job.submit(
  edit self,
  step: Int,
  sent: [Reading],
  by: Stamp,
  feedback: Feedback = Feedback {},
) -> Step {
  claim succeeds
    == ((old @stage) is :open(was)
      and step == old @steps_done + 1
      and is_answered_by(was.task, sent, @wheel_type.spokes)
      and feedback.is_valid(sent, @wheel_type.spokes))

  claim if succeeds and (old @stage) is :open(was) {
    @steps_done == step
      and result.task == was.task
      and result.readings == sent
      and result.feedback == feedback
      and result.by == by
  }

  claim if succeeds and @stage is :finished(report) {
    follows_from(report.verdict, sent, report.readings, @wheel_type)
      and is_fair(report.verdict, report.readings, @stuck_spokes, @wheel_type, report.estimate)
  }

  claim if succeeds and (old @stage) is :open(was) and @stage is :open(next) {
    takes_in(was.latest, sent, next.latest, @wheel_type.spokes)
      and are_safe(next.task.adjustments, next.latest, @wheel_type, next.estimate)
      and turns_none_of(next.task.adjustments, @stuck_spokes)
      and asks_enough(next.task, @wheel_type.spokes)
      and feedback.leaves_stale(next.stale, sent, @wheel_type.spokes)
      and (next.stale.is_empty() or next.task.adjustments.is_empty())
  }

  claim if succeeds and sent.size == @wheel_type.spokes and is_up_to_standard(sent, @wheel_type) {
    @stage is :finished(Report { verdict: :passed, .. })
  }

  claim if succeeds { heeds(feedback, old self, self) }
  claim if succeeds { @stage is not :canceled(_) }
  claim @wheel_type == old @wheel_type
  claim if fails { identical(self, old self) }

  :open(current) = @stage else fail Conflict.has_ended
  if step != @next_step() { fail Conflict.wrong_step(@next_step()) }

  done = Step { task: current.task, readings: sent, feedback, by }
  stuck = feedback.stuck_after(@stuck_spokes, @wheel_type.spokes)
  var truing = copy current
  @stage = match truing.submit(sent, @wheel_type, feedback, stuck) {
    none => :open(truing)
    some(verdict) => {
      estimate = truing.estimate.summary(@wheel_type)
      :finished(Report { verdict, readings: truing.latest, estimate, by })
    }
  }

  @stuck_spokes = stuck
  @repaired_spokes = feedback.repaired_after(@repaired_spokes, @wheel_type.spokes)
  @steps_done += 1
  done
}

pub fn Job.cancel(edit self, by: Stamp) {
  if @stage is not :open(_) { fail Conflict.has_ended }
  @stage = :canceled(by)
}
