// These tests break each rule in `State.rules` on purpose. The routes never do, so nothing else
// would notice if a rule were weakened or removed.
import ./readings { Reading }
import ./samples { front, one_slack_spoke, perfect, stamp }

// Returns whether the rules let an ordinary mechanic make this edit.
fn is_allowed(before: State, make_edit: fn(edit State)) -> Bool {
  var after = copy before, tx = saved_state.fake_tx("ann", Moment.epoch())
  make_edit(edit after)
  saved_state.run_rules(before, after, edit tx)
  tx.broken_rule is none
}

test "only the head mechanic changes wheel types" {
  var before = State {}
  before.wheel_types.insert("front", front)
  expect is_allowed(before, _ => {})
  expect not is_allowed(before, state => state.wheel_types.insert("rear", front))
  expect not is_allowed(before, state => state.wheel_types.remove("front"))
  changed = WheelType { ..front, sideways_tolerance_mm: 9 }
  expect not is_allowed(before, state => state.wheel_types.put("front", changed))
}

fn with_open_job() -> State {
  var state = State {}
  state.jobs.insert("j", Job("W1", "front", front, stamp))
  state
}

fn submit(edit state: State, sent: [Reading]) {
  var job = state.jobs.get("j") else panic("there's no job")
  step = job.next_step()
  done = job.submit(step, sent, stamp) catch _ { panic("the readings were refused") }
  state.steps.insert(("j", step), done)
  state.jobs.put("j", job)
}

test "a job that has ended never changes" {
  var before = with_open_job()
  expect is_allowed(
    before,
    state => _ = state.jobs.update("j", job => job.stage = :canceled(stamp)),
  )
  submit(edit before, perfect(front))
  expect not is_allowed(
    before,
    state => _ = state.jobs.update("j", job => job.stage = :canceled(stamp)),
  )
}

test "each step is kept as it was" {
  var before = with_open_job()
  submit(edit before, one_slack_spoke())
  done = before.steps.get(("j", 1)) else panic("there's no step")
  expect is_allowed(before, state => submit(edit state, one_slack_spoke()))
  expect not is_allowed(before, state => state.steps.put(("j", 1), Step { ..done, readings: [] }))
  expect not is_allowed(before, state => state.steps.insert(("j", 2), done))
  expect not is_allowed(before, state => _ = state.jobs.update("j", job => job.steps_done += 1))
}

// Returns whether a job may pass with these readings in its last step and in its report.
fn may_pass(in_step: [Reading], in_report: [Reading]) -> Bool {
  is_allowed(with_open_job(), state => {
    submit(edit state, perfect(front))
    _ = state.steps.update(("j", 1), step => step.readings = in_step)
    _ = state.jobs.update("j", job => {
      if edit job.stage is :finished(report) { report.readings = in_report }
    })
  })
}

test "a pass needs a good full set in the job's last step" {
  good = perfect(front)
  expect may_pass(good, good)
  expect not may_pass(good[..31], good)
  expect not may_pass(good[..31], good[..31])
  expect not may_pass(one_slack_spoke(), one_slack_spoke())
}
