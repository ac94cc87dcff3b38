import ./bench { Bench }
import ./samples { front, perfect, rear }
import ./wheel { QuarterTurn }

// Does each task on the bench, as a mechanic would, and returns the verdict.
fn work(edit truing: Truing, edit bench: Bench, wheel_type: WheelType) -> Verdict {
  loop {
    expect truing.rounds <= 60
    bench.adjust(truing.task.adjustments)
    readings = bench.measure(truing.task.measure)
    if truing.submit(readings, wheel_type) is some(verdict) {
      expect readings.size == wheel_type.spokes
      return verdict
    }
  }
}

test "a sound wheel is straightened, though it responds less or more than was guessed" {
  (wheel_type, pull, seed) = (each(front, rear), each(0.4, 1.0, 2.5), each(0..5))
  var truing = Truing(wheel_type), bench = Bench(wheel_type, seed, pull, disorder: 3.0 / pull)
  expect work(edit truing, edit bench, wheel_type) == :passed
  expect truing.rounds <= 20

  learned_mm = truing.estimate.movement(:right, 0, wheel_type.spokes).sideways_mm
  expect 0.7 < learned_mm / (0.1 * pull) < 1.3
  expect 0.7 < F64(truing.estimate.tension_per_turn(:right, wheel_type)) / (50.0 * pull) < 1.3
}

test "a wheel that's slack or overtight all around is brought within its limits" {
  quarters = each(-18.0, 8.0)
  var truing = Truing(front), bench = Bench(front, seed: 1, pull: 1.0, disorder: 1.0)
  for spoke in 1..=32 { bench.turn(spoke, quarters) }
  expect work(edit truing, edit bench, front) == :passed
}

test "a rim with a sharp kink is to be replaced" {
  (kink_mm, reason) = each((0.7, Reason.no_safe_turn_helps), (5.0, Reason.turns_stopped_helping))
  var truing = Truing(front), bench = Bench(front, seed: 1, pull: 1.0, disorder: 1.0)
  bench.points[9].sideways_mm += kink_mm
  expect work(edit truing, edit bench, front) == :replace_rim(reason)
}

test "a mistyped reading doesn't cost a sound wheel its rim" {
  var truing = Truing(front), bench = Bench(front, each(0..5), pull: 1.0, disorder: 3.0)
  expect truing.submit(bench.measure_all(), front) is none
  bench.adjust(truing.task.adjustments)
  var mistyped = bench.measure(truing.task.measure)
  mistyped[5].sideways_mm *= 10
  expect truing.submit(mistyped, front) is none
  expect work(edit truing, edit bench, front) == :passed
}

test "a rim isn't condemned on a guess that a quarter turn is too coarse" {
  coarse = WheelType { ..front, quarter_turn: QuarterTurn { sideways_mm: 1, roundness_mm: 0.3 } }
  var truing = Truing(coarse), readings = perfect(coarse)
  readings[0].sideways_mm = 0.51
  expect truing.submit(readings, coarse) is none and not truing.task.adjustments.is_empty()
}

// A wheel that's waiting for its one slack spoke to be tightened.
fn with_slack_spoke(spoke: Spoke) -> Truing {
  var truing = Truing(front), readings = perfect(front)
  readings[spoke - 1].tension_n = 790
  expect truing.submit(readings, front) is none
  expect truing.task.adjustments.any(adjustment => adjustment.spoke == spoke)
  truing
}

test "a straight wheel passes on its first readings, in any order" {
  var truing = Truing(front)
  expect truing.submit(perfect(front).reversed(), front) == :passed
}

test "a perfect arc doesn't pass a wheel, and nor do all of its spokes but one" {
  var truing = with_slack_spoke(1)
  expect truing.task.measure.has(32) and truing.task.measure.has(2)
  spokes = each(truing.task.measure, measure_all(32).measure.filter(spoke => spoke != 16))
  expect truing.submit(spokes.map(spoke => perfect(front)[spoke - 1]), front) is none
  expect truing.task == measure_all(32)
  expect truing.submit(perfect(front), front) == :passed
}

test "an arc replaces its own spokes' readings, and no others" {
  var truing = with_slack_spoke(1)
  (asked, before) = (copy truing.task.measure, copy truing.latest)
  sent = asked.reversed().map(spoke => Reading { ..before[spoke - 1], tension_n: 900 + spoke })
  expect asked.size < 32 and truing.submit(sent, front) is none
  for spoke in 1..=32 {
    tension = if asked.has(spoke) { 900 + spoke } else { before[spoke - 1].tension_n }
    expect truing.latest[spoke - 1] == Reading { ..before[spoke - 1], tension_n: tension }
  }
}

test "a full set may stand in for an arc" {
  var truing = with_slack_spoke(32)
  expect truing.submit(perfect(front), front) == :passed
}

test "readings have to cover the task, once for each spoke" {
  var truing = with_slack_spoke(1)
  all = perfect(front)
  expect truing.submit(all[..31], front) fails :not_measured(32)
  expect truing.submit([], front) fails :not_measured(_)
  expect truing.submit(all[..31] + [all[4]], front) fails :measured_twice(5)
  expect truing.submit(all + [Reading { ..all[0], spoke: 33 }], front) fails :no_such_spoke(33)
  expect truing == with_slack_spoke(1)
}

test "the work ends even if the readings never change" (changes: List<Reading>) {
  wheel_type = WheelType { ..front, spokes: 8 }
  var truing = Truing(wheel_type), readings = perfect(wheel_type)
  for change in changes {
    spoke = change.spoke % 8 + 1
    readings[spoke - 1] = Reading { ..change, spoke }
  }

  while truing.submit(truing.task.measure.map(spoke => readings[spoke - 1]), wheel_type) is none {
    expect truing.rounds <= 15
  }
}

test "slow but steady progress on a large wheel isn't given up on" {
  wheel_type = WheelType { ..front, spokes: 144, quarter_turn: QuarterTurn { tension_n: 15 } }
  var truing = Truing(wheel_type), readings = perfect(wheel_type)
  for edit reading in readings { reading.tension_n = 100 }
  while truing.rounds <= patience {
    for it in truing.task.adjustments { readings[it.spoke - 1].tension_n = it.predicted_tension_n }
    expect truing.submit(readings, wheel_type) is none
  }
}
