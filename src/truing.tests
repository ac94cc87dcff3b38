// Single steps of a job, and the rules that any job keeps. learning.tests and verdicts.tests have
// whole jobs on particular wheels.
import ./mechanic { Mechanic }
import ./progress { patience }
import ./round { Turn }
import ./samples { demo, front, narrow, perfect, with_tensions, wobbly }
import ./test_wheels { unchanging, Scripted }
import ./wheel { Limits, QuarterTurn, Tolerance }

// A wheel that's waiting for its one slack spoke to be tightened.
fn with_slack_spoke(spoke: Spoke) -> Truing {
  var truing = Truing(front), readings = perfect(front)
  readings[spoke - 1].tension_n = 790
  expect truing.submit(readings, front) is none
  expect truing.task.adjustments.any(adjustment => adjustment.spoke == spoke)
  truing
}

test "a straight wheel passes on its first readings, in any order" {
  var truing = Truing(front)
  expect truing.submit(perfect(front).reversed(), front) == :passed
}

test "a perfect arc doesn't pass a wheel, and nor do all of its spokes but one" {
  var truing = with_slack_spoke(1)
  expect truing.task.measure.has(32) and truing.task.measure.has(2)
  spokes = each(truing.task.measure, measure_all(32).measure.filter(spoke => spoke != 16))
  expect truing.submit(spokes.map(spoke => perfect(front)[spoke - 1]), front) is none
  expect truing.task == measure_all(32)
  expect truing.submit(perfect(front), front) == :passed
}

test "an arc replaces its own spokes' readings, and no others" {
  var truing = with_slack_spoke(1)
  (asked, before) = (copy truing.task.measure, copy truing.latest)
  sent = asked.reversed().map(spoke => Reading { ..before[spoke - 1], tension_n: 900 + spoke })
  expect asked.size < 32 and truing.submit(sent, front) is none
  for spoke in 1..=32 {
    tension = if asked.has(spoke) { 900 + spoke } else { before[spoke - 1].tension_n }
    expect truing.latest[spoke - 1] == Reading { ..before[spoke - 1], tension_n: tension }
  }
}

test "a full set may stand in for an arc" {
  var truing = with_slack_spoke(32)
  expect truing.submit(perfect(front), front) == :passed
}

test "readings have to cover the task, once for each spoke" {
  var truing = with_slack_spoke(1)
  all = perfect(front)
  expect truing.submit(all[..31], front) fails :not_measured(32)
  expect truing.submit([], front) fails :not_measured(_)
  expect truing.submit(all[..31] + [all[4]], front) fails :measured_twice(5)
  expect truing.submit(all + [Reading { ..all[0], spoke: 33 }], front) fails :no_such_spoke(33)
  expect truing == with_slack_spoke(1)
}

test "losing over 120 N at the end of an arc leaves the estimate alone, and gets a full set" {
  (tension, has_slipped) = each((880, false), (879, true))
  var truing = Truing(front)
  expect truing.submit(with_tensions(front, [(5, 600)]), front) is none
  after = with_tensions(front, [(5, 700), (10, tension)])
  expect truing.submit(truing.task.measure.map(spoke => after[spoke - 1]), front) is none
  expect (truing.estimate.sideways == Estimate(front).sideways) == has_slipped
  expect (truing.task == measure_all(32)) == has_slipped and truing.rounds == 1
}

test "room for a turn is judged by what has been learned, however the job is given up" {
  // By the guess, spoke 5 would still have room to be loosened at 1,020 N.
  var truing = Truing(narrow)
  expect truing.submit(wobbly(narrow, [(5, 965)]), narrow) is none
  expect truing.task.adjustments.map(it => it.turn()) == [Turn { spoke: 5, quarter_turns: 1 }]

  // It's given up either for want of a safe turn, or because the turns have stopped helping.
  truing.best = Milestone { round: 0, cost: 0.0, newtons_outside: 0.0, fresh_starts: 2 }
  truing.rounds = each(0, patience)
  expect truing.submit(wobbly(narrow, [(5, 1020)]), narrow) == :check_spokes(:no_room_to_turn)
}

test "a loose spoke is reported before a want of room" {
  // The type's guess fits its limits, but the wheel has turned out to be far stiffer.
  var truing = Truing(front)
  truing.estimate.tension.means = [1201.0, 1201.0]
  expect truing.submit(with_tensions(front, [(7, 0)]), front) is none and truing.task.repair == [7]
  expect truing.submit(with_tensions(front, [(7, 0)]), front) == :check_spokes(:loose_spokes)
}

test "a job ends even if its readings never change" (changes: List<Reading>) {
  var readings = perfect(demo)
  for change in changes {
    spoke = change.spoke % 8 + 1
    readings[spoke - 1] = Reading { ..change, spoke }
  }

  var mechanic = Mechanic(demo, unchanging(readings))
  _ = mechanic.finish(most_rounds: 15)
}

type SmallCount = SpokeCount where it <= 20
type Script = List<Reading> where 1 <= it.size <= 24

test "any wheel type and any readings lead to a verdict, by tasks that keep the rules" (
  spokes: SmallCount,
  left: Limits,
  right: Limits,
  tolerance: Tolerance,
  guess: QuarterTurn,
  script: Script,
) {
  wheel_type = WheelType {
    name: "Any",
    spokes,
    sideways_tolerance_mm: tolerance,
    roundness_tolerance_mm: tolerance,
    left_tension_n: left,
    right_tension_n: right,
    quarter_turn: guess,
  }

  // Steps that look backward aren't rounds, and could go on forever, so the script stands still
  // after twenty of them. Each round or backward step may be followed by a full set.
  var mechanic = Mechanic(wheel_type, Scripted { script }), backward_steps = 0
  _ = mechanic.finish_with(most_rounds: 200, most_steps: 500, it => {
    if it.truing.task.check_direction { backward_steps += 1 }
    it.wheel.stands_still = backward_steps >= 20
    expect backward_steps <= 20 + spokes
  })
}
