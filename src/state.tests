// These tests break each rule in `State.rules` on purpose. The routes never do, so nothing else
// would notice if a rule were weakened or removed.
import ./estimate { Estimate }
import ./feedback { Feedback, MadeTurn }
import ./job { Report }
import ./readings { Reading }
import ./samples { front, one_slack_spoke, perfect, stamp, with_tensions, wobbly }
import ./task { Adjustment, Task, Verdict }
import ./truing { Truing }
import ./wheel { Limits, QuarterTurn, Spoke }

// Returns the name of the rule that stops an ordinary mechanic from making this edit, or "allowed".
// The rules overlap, so a test that didn't ask which one it was could pass without its own.
fn outcome(before: State, make_edit: fn(edit State)) -> Text {
  var after = copy before, tx = saved_state.fake_tx("ann", Moment.epoch())
  make_edit(edit after)
  saved_state.run_rules(before, after, edit tx)
  broken = tx.broken_rule else return "allowed"
  "{broken.text()}"
}

fn with_front() -> State {
  var state = State {}
  state.wheel_types.insert("front", front)
  state
}

test "only the head mechanic changes wheel types" {
  (before, rule) = (with_front(), "only the head mechanic changes wheel types")
  expect outcome(before, _ => {}) == "allowed"
  expect outcome(before, state => state.wheel_types.insert("rear", front)) == rule
  expect outcome(before, state => state.wheel_types.remove("front")) == rule
  changed = WheelType { ..front, sideways_tolerance_mm: 9 }
  expect outcome(before, state => state.wheel_types.put("front", changed)) == rule
}

fn with_open_job() -> State {
  var state = with_front()
  state.jobs.insert("j", Job("W1", "front", front, stamp))
  state
}

fn edit_job(edit state: State, change: fn(edit Job)) { expect state.jobs.update("j", change) }
fn cancel(edit state: State) { edit_job(edit state, job => job.stage = :canceled(stamp)) }

fn submit(edit state: State, sent: [Reading], feedback: Feedback = Feedback {}) {
  var job = state.jobs.get("j") else panic("there's no job")
  step = job.next_step()
  done = job.submit(step, sent, stamp, feedback) catch _ { panic("the readings were refused") }
  state.steps.insert(("j", step), done)
  state.jobs.put("j", job)
}

test "a job that has ended never changes" {
  var before = with_open_job()
  expect outcome(before, cancel) == "allowed"
  submit(edit before, perfect(front))
  rule = "a job that has ended never changes"
  expect outcome(before, cancel) == rule
  expect outcome(before, state => state.jobs.remove("j")) == rule
}

// A job that has had one full set, and is waiting for spoke 1 to be tightened.
fn with_adjustments() -> State {
  var state = with_open_job()
  submit(edit state, one_slack_spoke())
  state
}

test "each step is kept as it was" {
  before = with_adjustments()
  done = before.steps.get(("j", 1)) else panic("there's no step")
  expect outcome(before, state => submit(edit state, one_slack_spoke())) == "allowed"
  expect outcome(before, state => state.steps.put(("j", 1), Step { ..done, readings: [] }))
    == "a step is never changed or removed"

  rule = "a job has a row for each step that it has done"
  expect outcome(before, state => state.steps.insert(("j", 2), done)) == rule
  expect outcome(before, state => edit_job(edit state, job => job.steps_done += 1)) == rule
  expect outcome(before, state => state.jobs.remove("j")) == rule
}

// Tries to pass a job with these readings in its last step and in its report.
fn outcome_of_pass(in_step: [Reading], in_report: [Reading]) -> Text {
  outcome(with_open_job(), state => {
    submit(edit state, perfect(front))
    _ = state.steps.update(("j", 1), step => step.readings = in_step)
    edit_job(edit state, job => {
      if edit job.stage is :finished(report) { report.readings = in_report }
    })
  })
}

test "a pass needs a good full set in the job's last step" {
  (good, rule) = (perfect(front), "a report follows from a full set in the job's last step")
  expect outcome_of_pass(good, good) == "allowed"
  expect outcome_of_pass(good[..31], good) == rule
  expect outcome_of_pass(good[..31], good[..31]) == rule
  expect outcome_of_pass(one_slack_spoke(), one_slack_spoke()) == rule
}

test "a rim isn't condemned on a set that should pass" {
  expect outcome(with_open_job(), state => {
    submit(edit state, perfect(front))
    edit_job(edit state, job => {
      if edit job.stage is :finished(report) { report.verdict = :replace_rim(:no_safe_turn_helps) }
    })
  }) == "a report follows from a full set in the job's last step"
}

// Tries to end a job with this verdict, on its first readings. A quarter turn is believed to add
// `left` or `right` newtons.
fn outcome_of_verdict(
  verdict: Verdict,
  readings: [Reading],
  left: Int = 50,
  right: Int = 50,
  stuck: [Spoke] = [],
) -> Text {
  var estimate = Estimate(front).summary(front)
  estimate.left_spoke.tension_n = left
  estimate.right_spoke.tension_n = right
  outcome(with_open_job(), state => {
    feedback = Feedback { stuck: stuck.map(spoke => Int(spoke)) }
    state.steps.insert(("j", 1), Step { task: Truing(front).task, readings, feedback, by: stamp })
    edit_job(edit state, job => {
      job.steps_done = 1
      job.stuck_spokes = stuck
      job.stage = :finished(Report { verdict, readings, estimate, by: stamp })
    })
  })
}

const unfair = "a rim isn't blamed for its spokes"

test "a rim isn't condemned on a set that has a loose spoke" {
  condemned = Verdict.replace_rim(each(:no_safe_turn_helps, :turns_stopped_helping))
  spoke = each(1, 32)
  expect outcome_of_verdict(condemned, with_tensions(front, [(spoke, 80)])) == "allowed"
  expect outcome_of_verdict(condemned, with_tensions(front, [(spoke, 79)])) == unfair
}

test "a rim isn't condemned on a set in which no spoke has room for a quarter turn" {
  condemned = Verdict.replace_rim(each(:no_safe_turn_helps, :turns_stopped_helping))
  expect outcome_of_verdict(condemned, wobbly(front, []), left: 201, right: 201) == unfair
  expect outcome_of_verdict(condemned, wobbly(front, []), left: 200, right: 201) == "allowed"
  expect outcome_of_verdict(condemned, wobbly(front, []), left: 201, right: 200) == "allowed"

  // One spoke is enough, whichever way it can be turned.
  readings = wobbly(front, [(5, each(999, 1001))])
  expect outcome_of_verdict(condemned, readings, left: 202, right: 201) == "allowed"
  expect outcome_of_verdict(condemned, readings, left: 201, right: 202) == unfair
}

test "loose spokes are blamed only on a set that has one" {
  verdict = Verdict.check_spokes(:loose_spokes)
  expect outcome_of_verdict(verdict, with_tensions(front, [(7, 79)])) == "allowed"
  expect outcome_of_verdict(verdict, with_tensions(front, [(7, 80)])) == unfair
}

test "while a spoke is stuck, neither the rim nor a want of room is blamed" {
  condemned = Verdict.replace_rim(each(:no_safe_turn_helps, :turns_stopped_helping))
  expect outcome_of_verdict(condemned, wobbly(front, []), stuck: [20]) == unfair
  no_room = Verdict.check_spokes(:no_room_to_turn)
  expect outcome_of_verdict(no_room, wobbly(front, []), left: 201, right: 201, stuck: [20])
    == unfair
}

test "stuck spokes are blamed only if there are some, and none is loose" {
  verdict = Verdict.check_spokes(:stuck_spokes)
  expect outcome_of_verdict(verdict, wobbly(front, []), stuck: [20]) == "allowed"
  expect outcome_of_verdict(verdict, wobbly(front, [])) == unfair
  expect outcome_of_verdict(verdict, wobbly(front, [(7, 79)]), stuck: [20]) == unfair
}

test "a want of room is blamed only if no spoke has any, and none is loose" {
  verdict = Verdict.check_spokes(:no_room_to_turn)
  expect outcome_of_verdict(verdict, wobbly(front, []), left: 201, right: 201) == "allowed"
  expect outcome_of_verdict(verdict, wobbly(front, []), left: 200, right: 201) == unfair
  expect outcome_of_verdict(verdict, wobbly(front, [(7, 0)]), left: 1201, right: 1201) == unfair
}

test "a job starts with its type's limits, and keeps them" {
  rule = "a job starts with its type's limits, and keeps them"
  loose = each(
    WheelType { ..front, right_tension_n: Limits { min: 800, max: 1201 } },
    WheelType { ..front, roundness_tolerance_mm: 0.501 },
    WheelType { ..front, quarter_turn: QuarterTurn { tension_n: 49 } },
  )

  start = [("front", front, "allowed"), ("front", loose, rule), ("missing", front, rule)]
  for (type_id, wheel_type, expected) in start {
    job = Job("W1", type_id, wheel_type, stamp)
    expect outcome(with_front(), state => state.jobs.insert("j", job)) == expected
  }

  // Even once the head mechanic has changed the type.
  var before = with_adjustments()
  before.wheel_types.put("front", loose)
  expect outcome(before, state => edit_job(edit state, job => job.wheel_type = loose)) == rule
  expect outcome(before, state => submit(edit state, one_slack_spoke())) == "allowed"
}

fn edit_truing(edit state: State, change: fn(edit Truing)) {
  edit_job(edit state, job => {
    if edit job.stage is :open(truing) { change(edit truing) }
  })
}

// Tries to answer a full set with this task. Spoke 1 has 790 N and the others 1,000, the limits are
// 800 and 1,200, and a quarter turn is believed to add `per_turn`.
fn outcome_of_task(turns: [(Int, Int, Int)], measure: [Spoke], per_turn: F64 = 60.0) -> Text {
  adjustments = turns.map(((spoke, quarter_turns, predicted_tension_n)) => {
    Adjustment { spoke, quarter_turns, predicted_tension_n }
  })

  outcome(with_open_job(), state => {
    submit(edit state, one_slack_spoke())
    edit_truing(edit state, truing => {
      truing.task = Task { adjustments, measure }
      truing.estimate.tension.means = [per_turn, per_turn]
    })
  })
}

const unsafe_task = "an open job's task is safe"
const every_spoke: List<Spoke> = List.filled_by(32, i => i + 1)

test "an open job's adjustments are safe" {
  expect outcome_of_task([(1, 4, 1030), (2, 3, 1180), (3, -3, 820)], every_spoke) == "allowed"
  expect outcome_of_task([(2, 4, 1200), (3, -4, 800)], every_spoke, per_turn: 50.0) == "allowed"
  expect outcome_of_task([(2, 4, 1052)], every_spoke, per_turn: 1.0) == "allowed"

  expect outcome_of_task([(2, 4, 1240)], every_spoke) == unsafe_task  // too tight
  expect outcome_of_task([(2, -4, 760)], every_spoke) == unsafe_task  // too slack
  expect outcome_of_task([(1, -1, 730)], every_spoke) == unsafe_task  // slacker still
  expect outcome_of_task([(1, 4, 1230)], every_spoke, per_turn: 110.0) == unsafe_task  // right past
  expect outcome_of_task([(2, 4, 1200)], every_spoke) == unsafe_task  // a false prediction

  // below the floor
  expect outcome_of_task([(2, 4, 1004)], every_spoke, per_turn: 1.0) == unsafe_task
  expect outcome_of_task([(2, 2, 1120), (2, 2, 1120)], every_spoke) == unsafe_task  // twice over
  expect outcome_of_task([(2, 0, 1000)], every_spoke) == unsafe_task
  expect outcome_of_task([(33, 1, 1060)], every_spoke) == unsafe_task
  expect outcome_of_task(List.filled_by(5, i => (i + 2, 1, 1060)), every_spoke) == unsafe_task
}

test "an open job asks for every spoke that its turns move, or else for a full set" {
  arc: List<Spoke> = [29, 30, 31, 32, 1, 2, 3, 4, 5]
  expect outcome_of_task([(1, 1, 850)], arc) == "allowed"
  for left_out in arc {
    expect outcome_of_task([(1, 1, 850)], arc.filter(spoke => spoke != left_out)) == unsafe_task
  }

  expect outcome_of_task([(1, 1, 850)], arc + [33]) == unsafe_task
  expect outcome_of_task([], every_spoke) == "allowed"
  expect outcome_of_task([], every_spoke[..31]) == unsafe_task
}

test "an open job doesn't ask for repairs and turns together" {
  expect outcome(with_open_job(), state => {
    submit(edit state, one_slack_spoke())
    edit_truing(edit state, truing => truing.task.repair = [16])
  }) == unsafe_task
}

const not_by_steps = "a job moves on only by a step that answers its task"

test "a job starts with no readings" {
  expect outcome(with_front(), state => {
    state.jobs.insert("j", Job("W1", "front", front, stamp))
    edit_truing(edit state, truing => truing.latest = perfect(front))
  }) == not_by_steps
}

fn ask_for_full_set(edit truing: Truing) {
  truing.task = Task { adjustments: [], measure: every_spoke }
}

test "a job's task and readings don't change between steps" {
  before = with_adjustments()
  expect outcome(before, cancel) == "allowed"
  expect outcome(before, state => edit_truing(edit state, it => it.rounds += 1)) == "allowed"
  expect outcome(before, state => edit_truing(edit state, ask_for_full_set)) == not_by_steps
  expect outcome(before, state => edit_truing(edit state, it => it.latest[15].tension_n = 900))
    == not_by_steps
}

test "a result can't rest on a full set from before the last adjustments" {
  var before = with_open_job()
  submit(edit before, one_slack_spoke())
  report = Report {
    verdict: :replace_rim(:no_safe_turn_helps),
    readings: one_slack_spoke(),
    estimate: Estimate(front).summary(front),
    by: stamp,
  }

  expect outcome(before, state => edit_job(edit state, job => job.stage = :finished(report)))
    == not_by_steps
}

test "steps are taken one at a time" {
  expect outcome(with_adjustments(), state => {
    submit(edit state, one_slack_spoke())
    again = state.steps.get(("j", 2)) else panic("there's no step")
    state.steps.insert(("j", 3), again)
    edit_job(edit state, job => job.steps_done += 1)
  }) == not_by_steps
}

// Tries to save the second step, with this change to it and to the job's readings. Spoke 1 was
// tightened and is now at 1,000 N, so the job only asks for a full set. Spoke 16 wasn't measured.
fn outcome_of_step(change: fn(edit Step, edit List<Reading>)) -> Text {
  outcome(with_adjustments(), state => {
    submit(edit state, perfect(front).filter(reading => reading.spoke != 16))
    var step = state.steps.get(("j", 2)) else panic("there's no step")
    edit_truing(edit state, truing => change(edit step, edit truing.latest))
    state.steps.put(("j", 2), step)
  })
}

test "a step records what the mechanic was told" {
  expect outcome_of_step((_, _) => {}) == "allowed"
  expect outcome_of_step((step, _) => step.task.adjustments.clear()) == not_by_steps
  expect outcome_of_step((step, _) => step.task.adjustments[0].quarter_turns = -4) == not_by_steps
  expect outcome_of_step((step, _) => step.task.measure.remove(0)) == not_by_steps
  expect outcome_of_step((step, _) => step.task.repair.push(1)) == not_by_steps
}

test "a step has one reading for each spoke that was asked for" {
  expect outcome_of_step((step, _) => step.readings.push(perfect(front)[0])) == not_by_steps
  expect outcome_of_step((step, latest) => {
    step.readings.remove(0)
    latest[0] = one_slack_spoke()[0]
  }) == not_by_steps
}

test "a job's readings are those of its steps" {
  // The reading from before the turn is kept.
  expect outcome_of_step((_, latest) => latest[0] = one_slack_spoke()[0]) == not_by_steps

  // A spoke that wasn't measured gets a new reading.
  expect outcome_of_step((_, latest) => latest[15].tension_n = 900) == not_by_steps
}

test "a step's turns were made on spokes that the wheel has" {
  for (spoke, expected) in [(1, "allowed"), (8, "allowed"), (0, not_by_steps), (33, not_by_steps)] {
    turn = MadeTurn { spoke, quarter_turns: -1 }
    expect outcome_of_step((step, _) => step.feedback.made.push(turn)) == expected
  }
}

// Answers the second step with a turn of spoke 20, and with no reading for spoke 16.
fn turn_unmeasured(edit state: State) {
  feedback = Feedback { made: [MadeTurn { spoke: 20, quarter_turns: 1 }] }
  submit(edit state, one_slack_spoke().filter(reading => reading.spoke != 16), feedback)
}

test "a job's stale readings are those that its last step moved and didn't measure" {
  cases: List<(List<Spoke>, Text)> = [
    ([16], "allowed"),
    ([], not_by_steps),
    ([16, 17], not_by_steps),
  ]
  for (stale, expected) in cases {
    expect outcome(with_adjustments(), state => {
      turn_unmeasured(edit state)
      edit_truing(edit state, it => it.stale = stale)
    }) == expected
  }

  var before = with_adjustments()
  turn_unmeasured(edit before)
  expect outcome(before, state => edit_truing(edit state, it => it.stale.clear())) == not_by_steps
}

test "an open job asks for no turn while a reading is stale" {
  expect outcome(with_adjustments(), state => {
    turn_unmeasured(edit state)
    edit_truing(edit state, it => {
      it.estimate = Estimate(front)
      it.task.adjustments = [Adjustment { spoke: 1, quarter_turns: 1, predicted_tension_n: 840 }]
    })
  }) == unsafe_task
}

test "a repair comes with a full set" {
  expect outcome_of_step((step, _) => step.feedback.repaired.push(1)) == not_by_steps
}

// A job that has been told that spoke 16 is stuck, and that spoke 20 was repaired.
fn with_stuck_spoke() -> State {
  var state = with_open_job()
  submit(edit state, one_slack_spoke(), Feedback { stuck: [16], repaired: [20] })
  state
}

test "an open job doesn't turn a stuck spoke" {
  (spoke, expected) = each((15, "allowed"), (16, unsafe_task))
  expect outcome(with_stuck_spoke(), state => {
    submit(edit state, one_slack_spoke(), Feedback { repaired: [20] })
    adjustment = Adjustment { spoke, quarter_turns: 1, predicted_tension_n: 1050 }
    edit_truing(edit state, it => it.task = Task {
      adjustments: [adjustment],
      measure: every_spoke,
    })
  }) == expected
}

test "a job's stuck and repaired spokes are just those that its steps report" {
  (before, rule) = (with_stuck_spoke(), "stuck and repaired spokes are as they were reported")
  expect outcome(before, state => edit_job(edit state, job => job.stuck_spokes.clear())) == rule
  expect outcome(before, state => edit_job(edit state, job => job.repaired_spokes.clear())) == rule

  job = Job { ..Job("W1", "front", front, stamp), stuck_spokes: [16] }
  expect outcome(with_front(), state => state.jobs.insert("j", job)) == rule

  cases: List<(List<Spoke>, List<Spoke>, Text)> = [
    ([16, 18], [20, 22], "allowed"),
    ([16], [20, 22], rule),
    ([18], [20, 22], rule),
    ([16, 17, 18], [20, 22], rule),
    ([16, 18], [20], rule),
    ([16, 18], [22], rule),
  ]

  (stuck, repaired, expected) = each(cases)
  expect outcome(before, state => {
    submit(edit state, one_slack_spoke(), Feedback { stuck: [18], repaired: [22] })
    edit_job(edit state, it => it = Job { ..it, stuck_spokes: stuck, repaired_spokes: repaired })
  }) == expected
}
