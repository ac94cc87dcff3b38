// How jobs are shown to clients.
import json { Json }
import ./estimate { Summary }
import ./feedback { MadeTurn }
import ./job { Job, Report, Stamp, Step }
import ./readings { findings, Findings, Reading }
import ./task { Adjustment, Verdict }
import ./wheel { Spoke, WheelType }

type Status = open | passed | replace_rim | check_spokes | canceled

fn status(job: Job) -> Status {
  match job.stage {
    :open(_) => :open
    :finished(Report { verdict: :passed, .. }) => :passed
    :finished(Report { verdict: :replace_rim(_), .. }) => :replace_rim
    :finished(Report { verdict: :check_spokes(_), .. }) => :check_spokes
    :canceled(_) => :canceled
  }
}

pub data JobLine is Json { id: Text, wheel: Text, status: Status, started: Stamp }

pub fn line(id: Str, job: Job) -> JobLine {
  JobLine { id, wheel: job.wheel, status: status(job), started: job.started }
}

data Next {
  step: Int,
  adjustments: List<Adjustment>,
  measure: List<Spoke>,
  repair: List<Spoke>,
  check_direction: Bool,
}

// A pass record, or with a reason, a recommendation to check the spokes or replace the rim.
data ResultView { reason: Text?, findings: Findings, readings: List<Reading> }

fn reason(verdict: Verdict) -> Text? {
  match verdict {
    :passed => none
    :replace_rim(why) => why.name
    :check_spokes(why) => why.name
  }
}

pub data JobView is Json {
  id: Text,
  wheel: Text,
  status: Status,
  next: Next? = none,
  result: ResultView? = none,
  estimate: Summary? = none,
  stuck_spokes: List<Spoke>,
  repaired_spokes: List<Spoke>,
  started: Stamp,
  ended: Stamp? = none,
  wheel_type_id: Text,
  wheel_type: WheelType,
}

pub fn whole(id: Str, job: Job) -> JobView {
  // A mechanic is told the task that's stored, and only while the job is open.
  claim match job.stage {
    :open(truing) => result.status is :open
      and result.next is some(next)
      and next.step == job.steps_done + 1
      and next.adjustments == truing.task.adjustments
      and next.measure == truing.task.measure
      and next.repair == truing.task.repair
      and next.check_direction == truing.task.check_direction
    else => result.status is not :open and result.next is none
  }

  claim result.stuck_spokes == job.stuck_spokes and result.repaired_spokes == job.repaired_spokes

  // A result is shown as it was recorded, and nothing else is shown as one.
  claim match job.stage {
    :finished(report) => (result.status is :passed) == (report.verdict is :passed)
      and (result.status is :replace_rim) == (report.verdict is :replace_rim(_))
      and (result.status is :check_spokes) == (report.verdict is :check_spokes(_))
      and result.result is some(shown)
      and shown.readings == report.readings
    else => result.status is :open | :canceled and result.result is none
  }

  Job { wheel, wheel_type_id, wheel_type, started, stuck_spokes, repaired_spokes, .. } = job
  var view = JobView {
    id,
    wheel,
    status: status(job),
    stuck_spokes,
    repaired_spokes,
    started,
    wheel_type_id,
    wheel_type,
  }

  match job.stage {
    :open(truing) => {
      task = truing.task
      view.next = Next {
        step: job.next_step(),
        adjustments: task.adjustments,
        measure: task.measure,
        repair: task.repair,
        check_direction: task.check_direction,
      }

      view.estimate = truing.estimate.summary(wheel_type)
    }
    :finished(Report { verdict, readings, estimate, by }) => {
      view.result = ResultView {
        reason: reason(verdict),
        findings: findings(readings, wheel_type),
        readings,
      }

      view.estimate = estimate
      view.ended = by
    }
    :canceled(by) => view.ended = by
  }

  view
}

pub data StepView is Json {
  step: Int,
  adjustments: List<Adjustment>,
  repair: List<Spoke>,
  readings: List<Reading>,
  made: List<MadeTurn>,
  stuck: List<Int>,
  repaired: List<Int>,
  by: Stamp,
}

pub fn step(number: Int, done: Step) -> StepView {
  claim result.adjustments == done.task.adjustments and result.readings == done.readings
  claim result.repair == done.task.repair
  claim result.made == done.feedback.made
    and result.stuck == done.feedback.stuck
    and result.repaired == done.feedback.repaired

  StepView {
    step: number,
    adjustments: done.task.adjustments,
    repair: done.task.repair,
    readings: done.readings,
    made: done.feedback.made,
    stuck: done.feedback.stuck,
    repaired: done.feedback.repaired,
    by: done.by,
  }
}
