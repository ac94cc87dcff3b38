// A mechanic for the tests of whole jobs. They do as they're told, unless a test steps in, and they
// check every task and verdict against their diary.
import ./diary { Diary }
import ./feedback { Feedback }
import ./readings { Reading }
import ./task { Verdict }
import ./test_wheels { TestWheel }
import ./truing { Truing }
import ./wheel { all_spokes, side_of, WheelType }

pub type Mechanic<W: TestWheel> {
  pub wheel: W,
  pub measures_all: Bool = false,  // sends a full set, whatever is asked for
  pub readonly wheel_type: WheelType,
  pub readonly truing: Truing,
  pub readonly steps: Int = 0,  // how many sets of readings have been sent
  pub readonly verdict: Verdict? = none,
  diary: Diary = Diary {},
}

pub fn Mechanic.new(wheel_type: WheelType, take wheel: W) -> Mechanic<W> {
  Mechanic { wheel, wheel_type, truing: Truing(wheel_type) }
}

const usual_most_rounds = 60
const usual_most_steps = 200

// Does the job's remaining steps, and returns its verdict. The test fails if it takes too long.
pub fn Mechanic.finish(
  edit self,
  most_rounds: Int = usual_most_rounds,
  most_steps: Int = usual_most_steps,
) -> Verdict {
  @finish_with(most_rounds, most_steps, _ => {})
}

// The same, and calls `meanwhile` in each step, between the turning and the measuring.
pub fn Mechanic.finish_with(
  edit self,
  most_rounds: Int = usual_most_rounds,
  most_steps: Int = usual_most_steps,
  meanwhile: fn(edit Mechanic<W>),
) -> Verdict {
  loop {
    if @verdict is some(verdict) { return verdict }
    expect @truing.rounds <= most_rounds and @steps < most_steps
    @step_with(meanwhile)
  }
}

pub fn Mechanic.step(edit self) {
  @step_with(_ => {})
}

pub fn Mechanic.step_with(edit self, meanwhile: fn(edit Mechanic<W>)) {
  @wheel.adjust(@truing.task.adjustments)
  repaired = @wheel.repair(@truing.task.repair)
  meanwhile(edit self)
  @send(@measure(), Feedback { repaired })
}

pub fn Mechanic.measure(edit self) -> List<Reading> {
  spokes = if @measures_all { all_spokes(@wheel_type.spokes) } else { @truing.task.measure }
  @wheel.measure(spokes.map(spoke => Int(spoke)))
}

// Every step ends here, even if a test has done the turning or the measuring some other way.
pub fn Mechanic.send(edit self, sent: [Reading], feedback: Feedback = Feedback {}) {
  expect @verdict is none
  @diary.check(@truing.task, @wheel_type)
  @diary.note(@truing.task, sent, feedback, @wheel_type)
  @verdict = @truing.submit(sent, @wheel_type, feedback)
  @steps += 1
  expect @truing.rounds == @diary.rounds

  // This panics if the estimate has run away, and the job could then never be shown or saved.
  _ = @truing.estimate.summary(@wheel_type)
  if @verdict is not none { expect sent.size == @wheel_type.spokes }
  if @verdict is some(:replace_rim(:no_safe_turn_helps)) { @expect_nothing_left_to_try() }
}

// A spoke that's outside its limits has to be turned before the wheel can pass. So while one safely
// can be, it's never true that no safe turn helps.
fn Mechanic.expect_nothing_left_to_try(self) {
  for Reading { spoke, tension_n, .. } in @truing.latest {
    limits = @wheel_type.limits(spoke)
    per_turn = @truing.estimate.tension_per_turn(side_of(spoke), @wheel_type)
    expect tension_n >= limits.min or tension_n + per_turn > limits.max
    expect tension_n <= limits.max or tension_n - per_turn < limits.min
  }
}
