// The stored data, and the rules that it follows. Rows are kept in memory, and each change is
// synced to a log on disk before its response is sent. Everyone in the workshop may see all of it.
import unicode
import server/saved_state { Tx }
import server/store
import ./history {
  counts_steps, has_fresh_readings, remembers_stuck_spokes, rules_keep_readings_fresh,
  rules_remember_stuck_spokes,
}
import ./job { heeds, Job, Step }
import ./judges { are_safe, asks_enough, is_answered_by, is_fair, takes_in, turns_none_of }
import ./readings { is_full_set, meets_standard }
import ./wheel { WheelType }

// The first head mechanic's role. Later ones have higher roles, and other mechanics have role 0.
pub const head_mechanic = 1

// "w-12" and "W-12" are the same wheel.
pub fn wheel_key(wheel: Str) -> Text { unicode.name_key(wheel) }

pub data JobIndexes { wheel: store.Index<Text>, open_wheel: store.Index<Text> }

pub JobIndexes is store.Indexes<Text, Job> {
  fn add_keys(edit self, _id: Text, job: Job) {
    @wheel.add(wheel_key(job.wheel))

    // With two open jobs, one could pass the wheel while the other went on adjusting it.
    if job.stage is :open(_) { @open_wheel.add_unique(wheel_key(job.wheel)) }
  }
}

pub type State {
  pub wheel_types: store.Table<Text, WheelType> = store.Table(),
  pub jobs: store.Table<Text, Job, store.InMemory, JobIndexes> = store.Table(),
  pub steps: store.Table<(Text, Int), Step> = store.Table(),  // by job and step number
}

pub State is store.Tables

pub const database = saved_state.Database<State>.new()

pub State is saved_state.Stored {
  keeps_members = true

  // This runs after every change, whichever route made it. If a rule is broken, nothing is saved.
  fn rules(before: State, after: State, edit tx: Tx) {
    // A new table won't compile until it's listed here.
    State { wheel_types, jobs, steps } = after

    by_head = wheel_types.all_changes(before.wheel_types, (_, _, _) => tx.role >= head_mechanic)
    kept_by_head = tx.keeps_rule("only the head mechanic changes wheel types", by_head)
    proved require kept_by_head

    only_open = jobs.all_old_rows(before.jobs, job => job.stage is :open(_))
    kept_only_open = tx.keeps_rule("a job that has ended never changes", only_open)
    proved require kept_only_open

    steps_are_fixed = steps.all_old_rows(before.steps, _ => false)
    kept_steps_are_fixed = tx.keeps_rule("a step is never changed or removed", steps_are_fixed)
    proved require kept_steps_are_fixed

    are_counted = jobs.all_changes(before.jobs, (id, _, _) => after.has_each_step(id))
      and steps.all_changes(before.steps, ((id, _), _, _) => after.has_each_step(id))
    tx.guard_rule("a job has a row for each step that it has done", are_counted)

    are_backed = jobs.all_changes(before.jobs, (id, _, _) => after.backs_report(id))
    kept_are_backed =
      tx.keeps_rule("a report follows from a full set in the job's last step", are_backed)
    proved require kept_are_backed

    // Results that were stored before this rule may break it, and stay as they are.
    are_fair = jobs.all_changes(before.jobs, (_, _, now) => has_fair_verdict(now else return true))
    kept_are_fair = tx.keeps_rule("a rim isn't blamed for its spokes", are_fair)
    proved require kept_are_fair

    // Otherwise any mechanic's route could choose the limits that a wheel is held to.
    limits_are_fixed = jobs.all_changes(before.jobs, (_, was, now) => match (was, now) {
      (none, some(job)) => wheel_types.get(job.wheel_type_id) == job.wheel_type
      (some(earlier), some(job)) => job.wheel_type == earlier.wheel_type
      (_, none) => true
    })

    kept_limits_are_fixed =
      tx.keeps_rule("a job starts with its type's limits, and keeps them", limits_are_fixed)
    proved require kept_limits_are_fixed

    tasks_are_safe =
      jobs.all_changes(before.jobs, (_, _, now) => has_safe_task(now else return true))
    kept_tasks_are_safe = tx.keeps_rule("an open job's task is safe", tasks_are_safe)
    proved require kept_tasks_are_safe

    by_steps = jobs.all_changes(before.jobs, (id, was, now) => {
      job = now else return true
      goes_by_steps(was, job, steps.get((id, job.steps_done)))
    })

    kept_by_steps = tx.keeps_rule("a job moves on only by a step that answers its task", by_steps)
    proved require kept_by_steps

    are_heeded = jobs.all_changes(before.jobs, (id, was, now) => {
      job = now else return true
      heeds_steps(was, job, steps.get((id, job.steps_done)))
    })

    kept_are_heeded =
      tx.keeps_rule("stuck and repaired spokes are as they were reported", are_heeded)
    proved require kept_are_heeded

    // These depend on rows that the change doesn't read, so they build on the state before it.
    if not tx.skips_proof {
      proved require if counts_steps(before) { counts_steps(after) and are_counted }
      proof rules_keep_readings_fresh(before, after)
      proved require if has_fresh_readings(before) { has_fresh_readings(after) }
      proof rules_remember_stuck_spokes(before, after)
      proved require if remembers_stuck_spokes(before) { remembers_stuck_spokes(after) }
    }
  }
}

fn State.has_each_step(self, id: Str) -> Bool {
  @steps.count_under(id) == (@jobs.get(id)?.steps_done else 0)
}

fn State.backs_report(self, id: Str) -> Bool {
  job = @jobs.get(id) else return true
  :finished(report) = job.stage else return true
  last = @steps.get((id, job.steps_done)) else return false
  report.readings == last.readings.sorted_by(reading => reading.spoke)
    and is_full_set(report.readings, job.wheel_type.spokes)
    and (report.verdict is :passed) == meets_standard(report.readings, job.wheel_type)
}

fn has_fair_verdict(job: Job) -> Bool {
  :finished(report) = job.stage else return true
  is_fair(report.verdict, report.readings, job.stuck_spokes, job.wheel_type, report.estimate)
}

// A task that left a turned spoke unmeasured would make the next one's predictions unsafe. So
// would one that was planned from stale readings.
fn has_safe_task(job: Job) -> Bool {
  :open(truing) = job.stage else return true
  are_safe(truing.task.adjustments, truing.latest, job.wheel_type, truing.estimate)
    and turns_none_of(truing.task.adjustments, job.stuck_spokes)
    and asks_enough(truing.task, job.wheel_type.spokes)
    and (truing.stale.is_empty() or truing.task.adjustments.is_empty())
}

// A job starts with no readings. After that, its task and its readings change only along with a new
// step, which records the task that the mechanic had been given. So does a result.
pub fn goes_by_steps(was: Job?, job: Job, last_step: Step?) -> Bool {
  earlier =
    was else return job.steps_done == 0 and job.stage is :open(first) and first.latest.is_empty()

  :open(told) = earlier.stage else return false
  if job.steps_done == earlier.steps_done {
    return match job.stage {
      :open(truing) =>
        truing.task == told.task and truing.latest == told.latest and truing.stale == told.stale
      :finished(_) => false
      :canceled(_) => true
    }
  }

  step = last_step else return false
  count = job.wheel_type.spokes
  job.steps_done - earlier.steps_done == 1
    and step.task == told.task
    and is_answered_by(told.task, step.readings, count)
    and step.feedback.is_valid(step.readings, count)
    and match job.stage {
      :open(truing) => takes_in(told.latest, step.readings, truing.latest, count)
        and step.feedback.leaves_stale(truing.stale, step.readings, count)
      :finished(_) | :canceled(_) => true
    }
}

// A job starts with no stuck or repaired spokes, and only a new step's feedback changes them.
pub fn heeds_steps(was: Job?, job: Job, last_step: Step?) -> Bool {
  earlier = was else return job.stuck_spokes.is_empty() and job.repaired_spokes.is_empty()
  if job.steps_done == earlier.steps_done {
    return job.stuck_spokes == earlier.stuck_spokes
      and job.repaired_spokes == earlier.repaired_spokes
  }

  last_step is some(step) and heeds(step.feedback, earlier, job)
}
