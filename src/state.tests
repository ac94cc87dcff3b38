// These tests break each rule in `State.rules` on purpose. The routes never do, so nothing else
// would notice if a rule were weakened or removed.
import ./readings { Reading }
import ./samples { front, one_slack_spoke, perfect, stamp }

// Returns the name of the rule that stops an ordinary mechanic from making this edit, or "allowed".
// The rules overlap, so a test that didn't ask which one it was could pass without its own.
fn outcome(before: State, make_edit: fn(edit State)) -> Text {
  var after = copy before, tx = saved_state.fake_tx("ann", Moment.epoch())
  make_edit(edit after)
  saved_state.run_rules(before, after, edit tx)
  broken = tx.broken_rule else return "allowed"
  "{broken.text()}"
}

fn with_front() -> State {
  var state = State {}
  state.wheel_types.insert("front", front)
  state
}

test "only the head mechanic changes wheel types" {
  (before, rule) = (with_front(), "only the head mechanic changes wheel types")
  expect outcome(before, _ => {}) == "allowed"
  expect outcome(before, state => state.wheel_types.insert("rear", front)) == rule
  expect outcome(before, state => state.wheel_types.remove("front")) == rule
  changed = WheelType { ..front, sideways_tolerance_mm: 9 }
  expect outcome(before, state => state.wheel_types.put("front", changed)) == rule
}

fn with_open_job() -> State {
  var state = with_front()
  state.jobs.insert("j", Job("W1", "front", front, stamp))
  state
}

fn edit_job(edit state: State, change: fn(edit Job)) { expect state.jobs.update("j", change) }
fn cancel(edit state: State) { edit_job(edit state, job => job.stage = :canceled(stamp)) }

fn submit(edit state: State, sent: [Reading]) {
  var job = state.jobs.get("j") else panic("there's no job")
  step = job.next_step()
  done = job.submit(step, sent, stamp) catch _ { panic("the readings were refused") }
  state.steps.insert(("j", step), done)
  state.jobs.put("j", job)
}

test "a job that has ended never changes" {
  var before = with_open_job()
  expect outcome(before, cancel) == "allowed"
  submit(edit before, perfect(front))
  expect outcome(before, cancel) == "a job that has ended never changes"
}

// A job that has had one full set, and is waiting for spoke 1 to be tightened.
fn with_adjustments() -> State {
  var state = with_open_job()
  submit(edit state, one_slack_spoke())
  state
}

test "each step is kept as it was" {
  before = with_adjustments()
  done = before.steps.get(("j", 1)) else panic("there's no step")
  expect outcome(before, state => submit(edit state, one_slack_spoke())) == "allowed"
  expect outcome(before, state => state.steps.put(("j", 1), Step { ..done, readings: [] }))
    == "a step is never changed or removed"

  rule = "a job has a row for each step that it has done"
  expect outcome(before, state => state.steps.insert(("j", 2), done)) == rule
  expect outcome(before, state => edit_job(edit state, job => job.steps_done += 1)) == rule
}

// Tries to pass a job with these readings in its last step and in its report.
fn outcome_of_pass(in_step: [Reading], in_report: [Reading]) -> Text {
  outcome(with_open_job(), state => {
    submit(edit state, perfect(front))
    _ = state.steps.update(("j", 1), step => step.readings = in_step)
    edit_job(edit state, job => {
      if edit job.stage is :finished(report) { report.readings = in_report }
    })
  })
}

test "a pass needs a good full set in the job's last step" {
  (good, rule) = (perfect(front), "a report follows from a full set in the job's last step")
  expect outcome_of_pass(good, good) == "allowed"
  expect outcome_of_pass(good[..31], good) == rule
  expect outcome_of_pass(good[..31], good[..31]) == rule
  expect outcome_of_pass(one_slack_spoke(), one_slack_spoke()) == rule
}

test "a rim isn't condemned on a set that should pass" {
  expect outcome(with_open_job(), state => {
    submit(edit state, perfect(front))
    edit_job(edit state, job => {
      if edit job.stage is :finished(report) { report.verdict = :replace_rim(:no_safe_turn_helps) }
    })
  }) == "a report follows from a full set in the job's last step"
}
