import random
import ./bench { elastic_rim, stiff_rim, to_mm, Bench, Neighbors }
import ./estimate { Summary }
import ./feedback { MadeTurn }
import ./progress { patience }
import ./round { QuarterTurns, Turn }
import ./samples { front, narrow, perfect, rear, with_tensions, wobbly }
import ./task { Adjustment }
import ./wheel { side_of, Limits, QuarterTurn, Side, Tolerance }

// Does each task on the bench, as a mechanic would, and returns the verdict. Repairs are rough.
fn work(
  edit truing: Truing,
  edit bench: Bench,
  wheel_type: WheelType,
  most_rounds: Int = 60,
) -> Verdict {
  var diary = Diary { rounds: truing.rounds }
  diary.note(truing.latest, wheel_type)
  diary.was_backward = truing.task.check_direction
  loop {
    expect truing.rounds <= most_rounds
    diary.do_task(truing.task, wheel_type)
    bench.adjust(truing.task.adjustments)
    repaired = truing.task.repair.map(spoke => Int(spoke))
    for spoke in repaired { bench.mend(spoke, 700.0) }
    readings = bench.measure(truing.task.measure)
    diary.note(readings, wheel_type)
    if truing.submit(readings, wheel_type, Feedback { repaired }) is some(verdict) {
      expect readings.size == wheel_type.spokes
      expect_nothing_left_to_try(verdict, truing, wheel_type)
      return verdict
    }
  }
}

// A spoke that's outside its limits has to be turned before the wheel can pass. So while one safely
// can be, it's never true that no safe turn helps.
fn expect_nothing_left_to_try(verdict: Verdict, truing: Truing, wheel_type: WheelType) {
  if verdict is not :replace_rim(:no_safe_turn_helps) { return }
  for Reading { spoke, tension_n, .. } in truing.latest {
    limits = wheel_type.limits(spoke)
    per_turn = truing.estimate.tension_per_turn(side_of(spoke), wheel_type)
    expect tension_n >= limits.min or tension_n + per_turn > limits.max
    expect tension_n <= limits.max or tension_n - per_turn < limits.min
  }
}

test "a sound wheel is straightened, though it responds less or more than was guessed" {
  (wheel_type, pull, seed) = (each(front, rear), each(0.4, 1.0, 2.5), each(0..5))
  var truing = Truing(wheel_type), bench = Bench(wheel_type, seed, pull, disorder: 3.0 / pull)
  expect work(edit truing, edit bench, wheel_type) == :passed
  expect truing.rounds <= 20

  learned_mm = truing.estimate.movement(:right, 0).sideways_mm
  expect 0.7 < learned_mm / (0.1 * pull) < 1.3
  expect 0.7 < F64(truing.estimate.tension_per_turn(:right, wheel_type)) / (50.0 * pull) < 1.3
}

test "a wheel that's slack or overtight all around is brought within its limits" {
  quarters = each(-18.0, 8.0)
  var truing = Truing(front), bench = Bench(front, seed: 1, pull: 1.0, disorder: 1.0)
  for spoke in 1..=32 { bench.turn(spoke, quarters) }
  expect work(edit truing, edit bench, front) == :passed
}

test "taking up a loose spoke's play doesn't teach that turns hardly move the rim" {
  var truing = Truing(front), bench = Bench(front, seed: 1, pull: 1.0, disorder: 1.0)
  bench.unscrew(9, play: 16.0)
  expect work(edit truing, edit bench, front) == :passed
  expect 0.7 < truing.estimate.movement(:right, 0).sideways_mm / 0.1 < 1.3
}

test "whichever spokes are loose, a sound wheel passes, and its own response is learned" {
  (loose, play, pull, seed) = (each(1, 4), each(4.0, 24.0), each(0.6, 1.5), each(0..3))
  var truing = Truing(front), bench = Bench(front, seed, pull, disorder: 2.0 / pull)
  var rng = random.new(seed), spokes = measure_all(32).measure
  rng.shuffle(edit spokes)
  for spoke in spokes[..loose] { bench.unscrew(spoke, play) }
  expect work(edit truing, edit bench, front) == :passed

  for (side, sideways_mm) in [(Side.left, -0.14), (Side.right, 0.1)] {
    learned = truing.estimate.movement(side, 0)
    expect 0.7 < learned.sideways_mm / (sideways_mm * pull) < 1.3
    expect 0.7 < learned.roundness_mm / (-0.03 * pull) < 1.3
    expect 0.7 < F64(truing.estimate.tension_per_turn(side, front)) / (50.0 * pull) < 1.3
  }
}

test "a rim with a sharp kink is to be replaced" {
  (kink_mm, reason) = each((0.7, Reason.no_safe_turn_helps), (5.0, Reason.turns_stopped_helping))
  var truing = Truing(front), bench = Bench(front, seed: 1, pull: 1.0, disorder: 1.0)
  bench.points[9].sideways_mm += kink_mm
  expect work(edit truing, edit bench, front) == :replace_rim(reason)
}

test "a mistyped reading doesn't cost a sound wheel its rim" {
  var truing = Truing(front), bench = Bench(front, each(0..5), pull: 1.0, disorder: 3.0)
  expect truing.submit(bench.measure_all(), front) is none
  bench.adjust(truing.task.adjustments)
  var mistyped = bench.measure(truing.task.measure)
  mistyped[5].sideways_mm *= 10
  expect truing.submit(mistyped, front) is none
  expect work(edit truing, edit bench, front) == :passed
}

test "a first round that's made backward doesn't cost a sound wheel its rim" {
  var truing = Truing(front), bench = Bench(front, each(0..10), pull: 1.0, disorder: 3.0)
  expect truing.submit(bench.measure_all(), front) is none
  for it in truing.task.adjustments { bench.turn(it.spoke, F64(-it.quarter_turns)) }
  expect truing.submit(bench.measure(truing.task.measure), front) is none
  expect truing.task.check_direction and truing.rounds == 0 and truing.estimate == Estimate(front)
  expect work(edit truing, edit bench, front) == :passed
}

// Returns whether tightening a spoke is believed to pull the rim to that spoke's side, and in.
fn knows_directions(truing: Truing, wheel_type: WheelType) -> Bool {
  Summary { left_spoke, right_spoke } = truing.estimate.summary(wheel_type)
  left_spoke.sideways_mm[0] < 0 < right_spoke.sideways_mm[0]
    and left_spoke.roundness_mm[0] < 0
    and right_spoke.roundness_mm[0] < 0
}

test "a spoke that breaks or slips in the first round doesn't cost a sound wheel its rim" {
  (wheel_type, slips_to) = (WheelType { ..front, spokes: 36 }, each(0.0, 300.0))
  var truing = Truing(wheel_type), bench = Bench.exact(wheel_type)
  bench.turn(1, 8.0)
  expect truing.submit(bench.measure_all(), wheel_type) is none
  expect truing.task.adjustments.map(it => (it.spoke, it.quarter_turns))
    == [(1, -2), (2, 2), (3, -2), (4, -2)]

  bench.adjust(truing.task.adjustments)
  bench.mend(36, slips_to)
  expect truing.submit(bench.measure(truing.task.measure), wheel_type) is none
  expect knows_directions(truing, wheel_type)
  if slips_to == 0.0 {
    expect truing.task.repair == [36]
    bench.mend(36, 1000.0)
    expect truing.submit(bench.measure_all(), wheel_type, Feedback { repaired: [36] }) is none
  }

  expect work(edit truing, edit bench, wheel_type) == :passed
}

// Does one task on the bench, and calls `mishap` between the turning and the measuring.
fn do_step(
  edit truing: Truing,
  edit bench: Bench,
  wheel_type: WheelType,
  mishap: fn(edit Bench),
) -> Verdict? {
  bench.adjust(truing.task.adjustments)
  repaired = truing.task.repair.map(spoke => Int(spoke))
  for spoke in repaired { bench.mend(spoke, 1000.0) }
  mishap(edit bench)
  truing.submit(bench.measure(truing.task.measure), wheel_type, Feedback { repaired })
}

// The spoke may be a turned one, another in the arc, or one that isn't measured at all.
test "whichever spoke goes slack, and however far, no turn is believed to work backward" {
  (spoke, lost_n, step) = (each(1..=20), each(100.0, 200.0, 400.0, 700.0, 2000.0), each(2, 3))
  wheel_type = WheelType { ..front, spokes: 20 }
  var truing = Truing(wheel_type), bench = Bench(wheel_type, spoke, pull: 1.0, disorder: 1.0)
  bench.turn(each(1, 2), 8.0)
  for number in 1..=40 {
    verdict = do_step(edit truing, edit bench, wheel_type, wheel => {
      if number == step {
        wheel.mend(spoke, max(wheel.points[spoke - 1].tension_n - lost_n, 0.0))
      }
    })

    expect knows_directions(truing, wheel_type)
    if verdict is some(result) {
      expect result == :passed
      return
    }
  }

  panic("the job doesn't end")
}

test "a spoke that slips at every round is never taken for turns that work backward" {
  (spoke, lost_n) = (each(1..=32), each(50.0, 100.0, 150.0, 400.0))
  var truing = Truing(front), bench = Bench(front, spoke, pull: 1.0, disorder: 1.0)
  bench.turn(1, each(4.0, 8.0))
  while truing.rounds < 6 {
    is_round = not truing.task.adjustments.is_empty()
    verdict = do_step(edit truing, edit bench, front, wheel => {
      if is_round {
        wheel.mend(spoke, max(wheel.points[spoke - 1].tension_n - lost_n, 0.0))
      }
    })

    expect knows_directions(truing, front)
    if verdict is not none { return }
  }
}

test "losing over 120 N at the end of an arc leaves the estimate alone, and gets a full set" {
  (tension, has_slipped) = each((880, false), (879, true))
  var truing = Truing(front)
  expect truing.submit(with_tensions(front, [(5, 600)]), front) is none
  after = with_tensions(front, [(5, 700), (10, tension)])
  expect truing.submit(truing.task.measure.map(spoke => after[spoke - 1]), front) is none
  expect (truing.estimate.sideways == Estimate(front).sideways) == has_slipped
  expect (truing.task == measure_all(32)) == has_slipped and truing.rounds == 1
}

// So the tests above can't be met by never learning a direction.
test "a wheel whose sideways gauge reads the other way around still passes" {
  var truing = Truing(front), bench = Bench(front, each(0..10), pull: 1.0, disorder: 3.0)
  bench.sideways_sign = -1.0
  expect work(edit truing, edit bench, front) == :passed
  expect truing.estimate.movement(:right, 0).sideways_mm < 0.0
}

test "a rim isn't condemned on a guess that a quarter turn is too coarse" {
  coarse = WheelType { ..front, quarter_turn: QuarterTurn { sideways_mm: 1, roundness_mm: 0.3 } }
  var truing = Truing(coarse), readings = perfect(coarse)
  readings[0].sideways_mm = 0.51
  expect truing.submit(readings, coarse) is none and not truing.task.adjustments.is_empty()
}

test "nor is it condemned on that guess because slips spoiled the first two rounds" {
  coarse = WheelType { ..front, quarter_turn: QuarterTurn { sideways_mm: 3, roundness_mm: 1 } }
  var truing = Truing(coarse), bench = Bench.exact(coarse)
  bench.turn(1, 3.0)
  bench.turn(2, -3.0)
  expect truing.submit(bench.measure_all(), coarse) is none
  for spoke in [16, 19] {
    bench.adjust(truing.task.adjustments)
    bench.turn(spoke, -3.0)
    expect truing.submit(bench.measure_all(), coarse) is none
  }

  expect work(edit truing, edit bench, coarse) == :passed
}

const front_36 = WheelType { ..front, spokes: 36 }

// The runouts are the rim's own, sideways, whatever the gauge reads.
data Outcome { verdict: Verdict, steps: Int, first_runout_mm: F64, worst_runout_mm: F64 }

fn Outcome.is_unharmed(self) -> Bool {
  @verdict is :passed and @worst_runout_mm - @first_runout_mm <= 4.0
}

// Does a new job from start to finish. At the `skipped` step, nothing is turned or reported.
fn outcome_of(
  edit truing: Truing,
  take start: Bench,
  wheel_type: WheelType,
  skipped: Int? = none,
) -> Outcome {
  var bench = start, worst_runout_mm = 0.0
  first_runout_mm = bench.runout_mm()
  for steps in 1..=200 {
    ending = if skipped == steps {
      truing.submit(bench.measure(truing.task.measure), wheel_type)
    } else {
      do_step(edit truing, edit bench, wheel_type, _ => {})
    }

    worst_runout_mm = max(worst_runout_mm, bench.runout_mm())
    verdict = ending else continue
    return Outcome { verdict, steps, first_runout_mm, worst_runout_mm }
  }

  panic("the job doesn't end")
}

// Returns how the jobs go on 100 noisy wheels with elastic rims.
fn noisy_outcomes(wheel_type: WheelType, pull: F64, sideways_sign: F64 = 1.0) -> List<Outcome> {
  List.filled_by(100, seed => {
    var truing = Truing(wheel_type)
    var bench = Bench(wheel_type, seed, pull, disorder: 1.5 / pull, neighbors: elastic_rim)
    bench.sideways_sign = sideways_sign
    outcome_of(edit truing, bench, wheel_type)
  })
}

test "ordinary elastic rims all pass, most of them within seven steps" {
  outcomes = noisy_outcomes(front_36, pull: 1.0)
  expect outcomes.all(it => it.is_unharmed()) and outcomes.count(it => it.steps <= 7) > 50
}

test "an elastic rim passes, though its first round is skipped and that isn't reported" {
  var truing = Truing(front_36), bench = Bench.exact(front_36, neighbors: elastic_rim)
  for (spoke, quarters) in each([(1, 6.0), (7, 4.0)], [(1, 4.0), (5, -6.0)]) {
    bench.turn(spoke, quarters)
  }

  outcome = outcome_of(edit truing, bench, front_36, skipped: 2)
  expect outcome.verdict == :passed and outcome.steps <= 25
  expect 0.7 < truing.estimate.movement(:right, 0).sideways_mm / 0.1 < 1.3
}

const low_guess = WheelType {
  ..front_36,
  quarter_turn: QuarterTurn { sideways_mm: 0.04, roundness_mm: 0.01, tension_n: 25 },
}

test "an elastic rim passes, though a turn does five times as much as its type guesses" {
  var truing = Truing(low_guess), bench = Bench.exact(low_guess, pull: 2.0, neighbors: elastic_rim)
  bench.turn(1, 4.0)
  outcome = outcome_of(edit truing, bench, low_guess)
  expect outcome.verdict == :passed and outcome.steps <= 15
  expect 0.7 < truing.estimate.movement(:right, 0).sideways_mm / 0.2 < 1.3
}

test "noisy elastic rims pass unharmed, though their type's guess is that low" {
  expect noisy_outcomes(low_guess, pull: 2.0).count(it => it.is_unharmed()) >= 95
}

// Only the spokes that are two away lose tension to a turn, but they lose half of what it adds.
const lopsided_rim: Neighbors = [3.0, -25.0, 0.0]

test "an elastic rim passes unharmed, though its sideways gauge reads the other way" {
  (neighbors, first_quarters, second_quarters) =
    each((elastic_rim, 8.0, 0.0), (elastic_rim, 3.0, -3.0), (lopsided_rim, 8.0, 0.0))

  var truing = Truing(front_36), bench = Bench.exact(front_36, pull: 1.0, neighbors)
  bench.sideways_sign = -1.0
  bench.turn(1, first_quarters)
  bench.turn(2, second_quarters)
  outcome = outcome_of(edit truing, bench, front_36)
  expect outcome.verdict == :passed and outcome.steps <= 20 and outcome.worst_runout_mm <= 4.0
}

test "noisy elastic rims pass unharmed, though their sideways gauges read the other way" {
  outcomes = noisy_outcomes(front_36, pull: 1.0, sideways_sign: -1.0)
  expect outcomes.count(it => it.is_unharmed()) >= 95
}

test "whichever way its gauges read, any size and kind of sound wheel passes unharmed" {
  wheel_type = WheelType { ..front, spokes: each(12, 20, 28, 36, 48) }
  (neighbors, seed) = (each(stiff_rim, elastic_rim, lopsided_rim), each(0..5))
  var truing = Truing(wheel_type)
  var bench = Bench(wheel_type, seed, pull: 1.0, disorder: 2.5, neighbors)
  bench.sideways_sign = each(1.0, -1.0)
  bench.roundness_sign = each(1.0, -1.0)
  outcome = outcome_of(edit truing, bench, wheel_type)
  expect outcome.is_unharmed() and outcome.steps <= 40
}

test "whichever spoke of an elastic rim goes slack, no turn is believed to work backward" {
  (spoke, slips_to) = (each(1..=36), each(0.0, 300.0))
  var truing = Truing(front_36), bench = Bench.exact(front_36, neighbors: elastic_rim)
  bench.turn(1, 8.0)
  for step in 1..=40 {
    ending = do_step(edit truing, edit bench, front_36, wheel => {
      if step == 2 { wheel.mend(spoke, slips_to) }
    })

    expect knows_directions(truing, front_36)
    verdict = ending else continue
    expect verdict == :passed
    return
  }

  panic("the job doesn't end")
}

// Gives the left and the right spokes these tensions, without moving the rim.
fn set_tensions(edit bench: Bench, left_n: F64, right_n: F64) {
  for at in 0..bench.points.size {
    bench.points[at].tension_n = if at % 2 == 0 { right_n } else { left_n }
  }
}

test "a straight rim with a tight tolerance isn't replaced for one side's slack spokes" {
  tight = WheelType { ..front, sideways_tolerance_mm: 0.2 }
  var truing = Truing(tight), bench = Bench.exact(tight)
  set_tensions(edit bench, 790.0, 1180.0)
  expect work(edit truing, edit bench, tight) == :passed
}

// A quarter turn does twice as much as usual, and uses up most of the sideways tolerance.
const coarse_and_tight = WheelType {
  ..front,
  spokes: 36,
  sideways_tolerance_mm: 0.3,
  left_tension_n: Limits { min: 900, max: 1100 },
  right_tension_n: Limits { min: 900, max: 1100 },
  quarter_turn: QuarterTurn { sideways_mm: 0.24, roundness_mm: 0.06, tension_n: 100 },
}

test "a straight rim that turns move a long way isn't replaced for six slack spokes" {
  var truing = Truing(coarse_and_tight), bench = Bench.exact(coarse_and_tight, pull: 2.0)
  for spoke in [1, 7, 13, 19, 25, 31] { bench.points[spoke - 1].tension_n = 890.0 }
  expect work(edit truing, edit bench, coarse_and_tight) == :passed
}

test "a straight rim passes, whichever evenly spaced spokes are just outside their limits" {
  wheel_type = WheelType { ..coarse_and_tight, spokes: each(24, 36, 48) }
  (first, apart, tension_n) = (each(0, 1), each(2, 3, 4, 6), each(890.0, 1110.0))
  var truing = Truing(wheel_type), bench = Bench.exact(wheel_type, pull: 2.0)
  for at in first..wheel_type.spokes by apart { bench.points[at].tension_n = tension_n }
  expect work(edit truing, edit bench, wheel_type) == :passed
}

const dished = WheelType {
  ..front,
  spokes: 36,
  left_tension_n: Limits { min: 600, max: 900 },
  right_tension_n: Limits { min: 1000, max: 1300 },
}

test "a straight rear wheel that's evenly tensioned passes" {
  var truing = Truing(dished), bench = Bench.exact(dished)
  expect work(edit truing, edit bench, dished) == :passed
}

test "a straight rear wheel passes from any even tension, with or without noise" {
  (left_min, right_min, width) = each((600, 1000, 300), (500, 1100, 300), (700, 1100, 200))
  wheel_type = WheelType {
    ..front,
    spokes: each(32, 36),
    left_tension_n: Limits { min: left_min, max: left_min + width },
    right_tension_n: Limits { min: right_min, max: right_min + width },
  }

  (tension_n, is_noisy) = (50 * each(10..=24), each(false, true))
  var bench = if is_noisy {
    Bench(wheel_type, seed: tension_n, pull: 1.0, disorder: 0.0)
  } else {
    Bench.exact(wheel_type)
  }

  var truing = Truing(wheel_type)
  set_tensions(edit bench, F64(tension_n), F64(tension_n))
  expect work(edit truing, edit bench, wheel_type, most_rounds: 100) == :passed
}

test "patience with awkward wheels doesn't slow down ordinary ones" {
  (disorder, rounds_before) = each((1.5, 124), (3.0, 312))
  var rounds = 0
  for seed in 0..40 {
    var truing = Truing(front), bench = Bench(front, seed, pull: 1.0, disorder)
    expect work(edit truing, edit bench, front) == :passed
    rounds += truing.rounds
  }

  expect rounds <= rounds_before + rounds_before / 10
}

const overestimated = WheelType {
  ..front,
  left_tension_n: Limits { min: 850, max: 1150 },
  right_tension_n: Limits { min: 850, max: 1150 },
  quarter_turn: QuarterTurn { tension_n: 250 },
}

test "a tension guess that's five times too high is corrected, unless the nipples are stripped" {
  var truing = Truing(overestimated), bench = Bench.exact(overestimated)
  bench.turn(1, 3.0)
  bench.turn(2, -3.0)
  expect truing.submit(bench.measure_all(), overestimated) is none

  (turns, are_stripped) = (copy truing.task.adjustments, each(false, true))
  if not are_stripped { bench.adjust(turns) }
  expect truing.submit(bench.measure(truing.task.measure), overestimated) is none
  learned = Side.all.map(side => truing.estimate.tension_per_turn(side, overestimated))
  if are_stripped {
    expect learned == [250, 250]
  } else {
    expect turns.all(it => 63 <= learned[Int(side_of(it.spoke))] <= 125)
    expect work(edit truing, edit bench, overestimated) == :passed
  }
}

test "a sound wheel passes, though its type's tension guess is far too high" {
  var truing = Truing(overestimated), bench = Bench.exact(overestimated)
  var rng = random.new(each(0..30))
  for spoke in 1..=32 { bench.turn(spoke, 1.5 * rng.normal()) }
  expect work(edit truing, edit bench, overestimated) == :passed
}

fn turns_on_all(count: SpokeCount, quarter_turns: QuarterTurns) -> Feedback {
  Feedback { made: all_spokes(count).map(spoke => MadeTurn { spoke, quarter_turns }) }
}

test "a straight rim isn't replaced while its spokes come back from all being loosened" {
  wheel_type = WheelType { ..front, spokes: 40 }
  var truing = Truing(wheel_type), readings = perfect(wheel_type)
  for edit it in readings {
    it.tension_n = if it.spoke == 5 { 790 } else { 950 }
  }

  expect truing.submit(readings, wheel_type) is none

  for edit it in readings { it.tension_n -= 200 }
  var verdict = truing.submit(readings, wheel_type, turns_on_all(40, -4))
  while verdict is none {
    for it in truing.task.adjustments { readings[it.spoke - 1].tension_n += 50 * it.quarter_turns }
    verdict = truing.submit(truing.task.measure.map(spoke => readings[spoke - 1]), wheel_type)
  }

  expect verdict == :passed
}

test "a sound wheel passes, whenever it's set back, and whether or not that's reported" {
  (quarters, is_reported, seed) = (each(-4, 4), each(true, false), each(0..2))
  setbacks: List<Int> = each([2], [3], [2, 12], [2, 17])
  wheel_type = WheelType { ..front, spokes: 48 }
  var truing = Truing(wheel_type), bench = Bench(wheel_type, seed, pull: 1.0, disorder: 0.0)
  start_n = 1000.0 + 25.0 * F64(quarters)
  set_tensions(edit bench, start_n, start_n)
  for spoke in [5, 20, 35] { bench.turn(spoke, F64(quarters)) }

  for step in 1..=setbacks[setbacks.size - 1] {
    if not setbacks.has(step) {
      expect do_step(edit truing, edit bench, wheel_type, _ => {}) is none
      continue
    }

    for spoke in 1..=48 { bench.turn(spoke, F64(quarters)) }
    feedback = turns_on_all(48, if is_reported { quarters } else { 0 })
    expect truing.submit(bench.measure_all(), wheel_type, feedback) is none
  }

  expect work(edit truing, edit bench, wheel_type) == :passed
}

// Returns how many steps it takes to be told to replace the rim.
fn steps_to_condemn(take bench: Bench, mishap: fn(edit Bench)) -> Int {
  var truing = Truing(front)
  for step in 1..=200 {
    verdict = do_step(edit truing, edit bench, front, mishap) else continue
    expect verdict is :replace_rim(_)
    return step
  }

  panic("the job doesn't end")
}

test "a bent rim is still given up in good time" {
  var bench = Bench.exact(front)
  for (spoke, mm) in [(32, 2.0), (1, 4.0), (2, 2.0)] { bench.points[spoke - 1].sideways_mm = mm }
  expect steps_to_condemn(bench, _ => {}) <= 34
}

test "a rim that no turn changes is given up after ten rounds" {
  var bench = Bench.exact(front, pull: 0.0)
  bench.points[0].sideways_mm = 3.0
  expect steps_to_condemn(bench, _ => {}) == 13
}

test "a job ends even if its wheel is set back over and over" {
  var bench = Bench.exact(front), steps = 0
  bench.points[0].sideways_mm = 1.0
  between = each(1, 2, 5, 11, 14)
  taken = steps_to_condemn(bench, wheel => {
    steps += 1
    if steps % between == 0 { set_tensions(edit wheel, 700.0, 700.0) }
  })

  // Each of its three starts may take as long as a bent rim's job.
  expect taken <= 3 * 34
}

// A wheel that's waiting for its one slack spoke to be tightened.
fn with_slack_spoke(spoke: Spoke) -> Truing {
  var truing = Truing(front), readings = perfect(front)
  readings[spoke - 1].tension_n = 790
  expect truing.submit(readings, front) is none
  expect truing.task.adjustments.any(adjustment => adjustment.spoke == spoke)
  truing
}

test "a straight wheel passes on its first readings, in any order" {
  var truing = Truing(front)
  expect truing.submit(perfect(front).reversed(), front) == :passed
}

test "a perfect arc doesn't pass a wheel, and nor do all of its spokes but one" {
  var truing = with_slack_spoke(1)
  expect truing.task.measure.has(32) and truing.task.measure.has(2)
  spokes = each(truing.task.measure, measure_all(32).measure.filter(spoke => spoke != 16))
  expect truing.submit(spokes.map(spoke => perfect(front)[spoke - 1]), front) is none
  expect truing.task == measure_all(32)
  expect truing.submit(perfect(front), front) == :passed
}

test "an arc replaces its own spokes' readings, and no others" {
  var truing = with_slack_spoke(1)
  (asked, before) = (copy truing.task.measure, copy truing.latest)
  sent = asked.reversed().map(spoke => Reading { ..before[spoke - 1], tension_n: 900 + spoke })
  expect asked.size < 32 and truing.submit(sent, front) is none
  for spoke in 1..=32 {
    tension = if asked.has(spoke) { 900 + spoke } else { before[spoke - 1].tension_n }
    expect truing.latest[spoke - 1] == Reading { ..before[spoke - 1], tension_n: tension }
  }
}

test "a full set may stand in for an arc" {
  var truing = with_slack_spoke(32)
  expect truing.submit(perfect(front), front) == :passed
}

test "readings have to cover the task, once for each spoke" {
  var truing = with_slack_spoke(1)
  all = perfect(front)
  expect truing.submit(all[..31], front) fails :not_measured(32)
  expect truing.submit([], front) fails :not_measured(_)
  expect truing.submit(all[..31] + [all[4]], front) fails :measured_twice(5)
  expect truing.submit(all + [Reading { ..all[0], spoke: 33 }], front) fails :no_such_spoke(33)
  expect truing == with_slack_spoke(1)
}

test "the work ends even if the readings never change" (changes: List<Reading>) {
  wheel_type = WheelType { ..front, spokes: 8 }
  var truing = Truing(wheel_type), readings = perfect(wheel_type)
  for change in changes {
    spoke = change.spoke % 8 + 1
    readings[spoke - 1] = Reading { ..change, spoke }
  }

  while truing.submit(truing.task.measure.map(spoke => readings[spoke - 1]), wheel_type) is none {
    expect truing.rounds <= 15
  }
}

test "slow but steady progress on a large wheel isn't given up on" {
  wheel_type = WheelType { ..front, spokes: 144, quarter_turn: QuarterTurn { tension_n: 15 } }
  var truing = Truing(wheel_type), readings = perfect(wheel_type)
  for edit reading in readings { reading.tension_n = 100 }
  while truing.rounds <= patience {
    for it in truing.task.adjustments { readings[it.spoke - 1].tension_n = it.predicted_tension_n }
    expect truing.submit(readings, wheel_type) is none
  }
}

// What a mechanic could write down as they work, to see that the rules in NOTES.md are kept. It
// shares no counting with the service.
type Diary {
  tensions: Map<Int, Int> = Map(),  // only those that were read since a spoke nearby was turned
  rounds: Int = 0,
  rounds_since_full_set: Int = 0,
  turned: List<(Int, Int, Int)> = [],  // this step's spokes, quarter turns and earlier tensions
  was_backward: Bool = false,
  loose: List<Spoke> = [],  // in the last readings
}

fn Diary.do_task(edit self, task: Task, wheel_type: WheelType) {
  count = wheel_type.spokes
  expect Set.of(task.measure).size == task.measure.size
  expect task.check_direction == @was_backward
  expect task.repair == @loose.sorted() and (@loose.is_empty() or task.adjustments.is_empty())
  if task.adjustments.is_empty() {
    expect task.measure.size == count
    return
  }

  expect @tensions.size == count and @rounds_since_full_set < 5
  for Adjustment { spoke, quarter_turns, predicted_tension_n } in task.adjustments {
    expect (spoke - task.adjustments[0].spoke).floor_mod(count) < 4
    expect 1 <= quarter_turns.abs() <= if @rounds < 2 { 2 } else { 4 }
    tension = @tensions.get(spoke) else panic("every spoke has been read")
    limits = if spoke % 2 == 1 { wheel_type.right_tension_n } else { wheel_type.left_tension_n }
    expect min(tension, limits.min) <= predicted_tension_n <= max(tension, limits.max)
    expect 4 * (predicted_tension_n - tension) / quarter_turns >= wheel_type.quarter_turn.tension_n
    @turned.push((spoke, quarter_turns, tension))
  }

  eighth = (count + 7) / 8
  for made in task.adjustments {
    for steps in -eighth..=eighth {
      _ = @tensions.swap_remove((made.spoke - 1 + steps).floor_mod(count) + 1)
    }
  }

  // The arc is no longer than it has to be, but for any gap between the turned spokes.
  expect task.measure.size <= 4 + 2 * eighth
}

fn Diary.note(edit self, sent: [Reading], wheel_type: WheelType) {
  for reading in sent { @tensions[reading.spoke] = reading.tension_n }
  @loose =
    sent.filter(it => 10 * it.tension_n < wheel_type.limits(it.spoke).min).map(it => it.spoke)

  total = @turned.sum(((spoke, quarters, before)) => {
    quarters * ((@tensions.get(spoke) else panic("a turned spoke is measured")) - before)
  })

  @was_backward = total + wheel_type.quarter_turn.tension_n < 0
  if not @turned.is_empty() and not @was_backward {
    @rounds += 1
    @rounds_since_full_set += 1
  }

  @turned.clear()
  if sent.size == wheel_type.spokes { @rounds_since_full_set = 0 }
}

type SmallCount = SpokeCount where it <= 20
type Script = List<Reading> where 1 <= it.size <= 24

test "any wheel type and any readings lead to a verdict, by tasks that keep the rules" (
  spokes: SmallCount,
  left: Limits,
  right: Limits,
  tolerance: Tolerance,
  guess: QuarterTurn,
  script: Script,
) {
  wheel_type = WheelType {
    name: "Any",
    spokes,
    sideways_tolerance_mm: tolerance,
    roundness_tolerance_mm: tolerance,
    left_tension_n: left,
    right_tension_n: right,
    quarter_turn: guess,
  }

  // The readings go through the script over and over, whatever is turned. Steps that look backward
  // aren't rounds, and could go on forever, so the script stands still after twenty of them.
  var truing = Truing(wheel_type), diary = Diary {}, taken = 0, backward_steps = 0
  loop {
    diary.do_task(truing.task, wheel_type)
    var sent = List<Reading>()
    for spoke in truing.task.measure {
      sent.push(Reading { ..script[taken % script.size], spoke })
      if backward_steps < 20 { taken += 1 }
    }

    diary.note(sent, wheel_type)
    verdict = truing.submit(sent, wheel_type)

    // This panics if the estimate has run away, and the job could then never be shown or saved.
    _ = truing.estimate.summary(wheel_type)
    if verdict is some(result) {
      return expect_nothing_left_to_try(result, truing, wheel_type)
    }

    if diary.was_backward { backward_steps += 1 }
    expect diary.rounds <= 200 and backward_steps <= 20 + spokes
  }
}

test "a wheel that never improves gets a full set every five rounds, and is given up after ten" {
  var truing = Truing(front), readings = perfect(front), full_sets_after = List<Int>()
  readings[0].tension_n = 100
  loop {
    if truing.task.adjustments.is_empty() { full_sets_after.push(truing.rounds) }
    sent = truing.task.measure.map(spoke => readings[spoke - 1])
    verdict = truing.submit(sent, front) else continue
    expect verdict == :replace_rim(:turns_stopped_helping) and full_sets_after == [0, 5, 10]
    return
  }
}

test "a repair starts the ten rounds again, and keeps what has been learned" {
  (readings, rounds_before) = (with_tensions(front, [(1, 100)]), each(0, 3, 10))
  var truing = Truing(front)
  while truing.rounds < rounds_before {
    expect truing.submit(truing.task.measure.map(spoke => readings[spoke - 1]), front) is none
  }

  learned = copy truing.estimate
  expect truing.submit(readings, front, Feedback { repaired: [20] }) is none
  expect truing.rounds == rounds_before and truing.estimate == learned
  while truing.submit(readings, front) is none { expect truing.rounds < rounds_before + 10 }

  expect truing.rounds == rounds_before + 10
}

test "room for a turn is judged by what has been learned, however the job is given up" {
  // By the guess, spoke 5 would still have room to be loosened at 1,020 N.
  var truing = Truing(narrow)
  expect truing.submit(wobbly(narrow, [(5, 965)]), narrow) is none
  expect truing.task.adjustments.map(it => it.turn()) == [Turn { spoke: 5, quarter_turns: 1 }]

  // It's given up either for want of a safe turn, or because the turns have stopped helping.
  truing.best = Milestone { round: 0, cost: 0.0, newtons_outside: 0.0, fresh_starts: 2 }
  truing.rounds = each(0, patience)
  expect truing.submit(wobbly(narrow, [(5, 1020)]), narrow) == :check_spokes(:no_room_to_turn)
}

test "a loose spoke is reported before a want of room" {
  // The type's guess fits its limits, but the wheel has turned out to be far stiffer.
  var truing = Truing(front)
  truing.estimate.tension.means = [1201.0, 1201.0]
  expect truing.submit(with_tensions(front, [(7, 0)]), front) is none and truing.task.repair == [7]
  expect truing.submit(with_tensions(front, [(7, 0)]), front) == :check_spokes(:loose_spokes)
}

// Returns the readings after these turns, on a wheel that responds just as `estimate` says.
fn after_turns(
  readings: [Reading],
  turns: [Turn],
  estimate: Estimate,
  wheel_type: WheelType,
) -> List<Reading> {
  count = wheel_type.spokes
  readings.map(reading => {
    var sideways_mm = F64(reading.sideways_mm), roundness_mm = F64(reading.roundness_mm)
    var tension_n: Int = reading.tension_n
    for Turn { spoke, quarter_turns } in turns {
      apart = (spoke - reading.spoke).abs()
      movement = estimate.movement(side_of(spoke), min(apart, count - apart))
      sideways_mm += F64(quarter_turns) * movement.sideways_mm
      roundness_mm += F64(quarter_turns) * movement.roundness_mm
      if apart == 0 {
        tension_n += quarter_turns * estimate.tension_per_turn(side_of(spoke), wheel_type)
      }
    }

    Reading {
      spoke: reading.spoke,
      sideways_mm: to_mm(sideways_mm),
      roundness_mm: to_mm(roundness_mm),
      tension_n,
    }
  })
}

// Does each task on a wheel that responds just as its type guesses, with perfect gauges.
fn work_exactly(edit truing: Truing, start: [Reading], wheel_type: WheelType) -> Verdict {
  var diary = Diary {}, readings = copy start
  guess = Estimate(wheel_type)
  loop {
    diary.do_task(truing.task, wheel_type)
    readings =
      after_turns(readings, truing.task.adjustments.map(it => it.turn()), guess, wheel_type)
    sent = truing.task.measure.map(spoke => readings[spoke - 1])
    diary.note(sent, wheel_type)
    if truing.submit(sent, wheel_type) is some(verdict) { return verdict }
  }
}

test "a rim that's one safe quarter turn from passing isn't replaced" {
  var truing = Truing(front), readings = perfect(front)
  readings[0].sideways_mm = 0.55
  expect work_exactly(edit truing, readings, front) == :passed
}

// Tries every round that a mechanic could be given: up to a whole turn each way, on each of four
// neighboring spokes. A round that ends with every tension within its limits is a safe one.
fn has_passing_round(readings: [Reading], estimate: Estimate, wheel_type: WheelType) -> Bool {
  for first in 0..wheel_type.spokes {
    for code in 0..9 * 9 * 9 * 9 {
      turns = List.filled_by(4, i => {
        Turn { spoke: (first + i) % wheel_type.spokes + 1, quarter_turns: code / 9.pow(i) % 9 - 4 }
      })

      if meets_standard(after_turns(readings, turns, estimate, wheel_type), wheel_type) {
        return true
      }
    }
  }

  false
}

// Both gauges and the tensions are scattered over a little more than what's allowed.
fn borderline(wheel_type: WheelType, seed: Int) -> List<Reading> {
  var rng = random.new(seed)
  perfect(wheel_type).map(reading => Reading {
    spoke: reading.spoke,
    sideways_mm: to_mm(1.6 * rng.float() * F64(wheel_type.sideways_tolerance_mm)),
    roundness_mm: to_mm(1.3 * rng.float() * F64(wheel_type.roundness_tolerance_mm)),
    tension_n: reading.tension_n - 220 + rng.below(441),
  })
}

test "no rim is replaced for want of a safe turn, if some round is predicted to pass it" {
  (wheel_type, seed) = (
    each(
      WheelType { ..front, spokes: 8 },
      WheelType { ..rear, spokes: 10, sideways_tolerance_mm: 1.5, roundness_tolerance_mm: 1 },
    ),
    each(0..12),
  )

  var truing = Truing(wheel_type)
  verdict = work_exactly(edit truing, borderline(wheel_type, seed), wheel_type)

  // This leaves the gauges' last digit for rounding.
  strict = WheelType {
    ..wheel_type,
    sideways_tolerance_mm: wheel_type.sideways_tolerance_mm - 0.001,
    roundness_tolerance_mm: wheel_type.roundness_tolerance_mm - 0.001,
  }

  if verdict is :replace_rim(:no_safe_turn_helps) {
    expect not has_passing_round(truing.latest, truing.estimate, strict)
  }
}
