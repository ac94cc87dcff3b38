import random
import ./bench { elastic_rim, lopsided_rim, rough_repair_n, stiff_rim, Bench }
import ./estimate { Summary }
import ./feedback { MadeTurn }
import ./mechanic { Mechanic }
import ./progress { patience }
import ./round { QuarterTurns, Turn }
import ./samples {
  coarse_and_tight, demo, dished, front, front_36, high_tension_guess, low_guess, narrow, perfect,
  rear, with_tensions, wobbly,
}
import ./test_wheels { after_turns, to_mm, unchanging, Dummy, Scripted }
import ./wheel { side_of, Limits, QuarterTurn, Side, Tolerance }

test "a sound wheel is straightened, though it responds less or more than was guessed" {
  (wheel_type, pull, seed) = (each(front, rear), each(0.4, 1.0, 2.5), each(0..5))
  var mechanic = Mechanic(wheel_type, Bench(wheel_type, seed, pull, disorder: 3.0 / pull))
  expect mechanic.finish() == :passed and mechanic.truing.rounds <= 20

  estimate = mechanic.truing.estimate
  expect is_near(estimate.movement(:right, 0).sideways_mm, 0.1 * pull)
  expect is_near(F64(estimate.tension_per_turn(:right, wheel_type)), 50.0 * pull)
}

fn is_near(learned: F64, truth: F64) -> Bool { 0.7 < learned / truth < 1.3 }

test "a wheel that's slack or overtight all around is brought within its limits" {
  quarters = each(-18.0, 8.0)
  var bench = Bench(front, seed: 1, pull: 1.0, disorder: 1.0)
  bench.repairs_to_n = rough_repair_n
  for spoke in 1..=32 { bench.turn(spoke, quarters) }
  var mechanic = Mechanic(front, bench)
  expect mechanic.finish() == :passed
}

test "taking up a loose spoke's play doesn't teach that turns hardly move the rim" {
  var bench = Bench(front, seed: 1, pull: 1.0, disorder: 1.0)
  bench.repairs_to_n = rough_repair_n
  bench.unscrew(9, play: 16.0)
  var mechanic = Mechanic(front, bench)
  expect mechanic.finish() == :passed
  expect is_near(mechanic.truing.estimate.movement(:right, 0).sideways_mm, 0.1)
}

test "whichever spokes are loose, a sound wheel passes, and its own response is learned" {
  (loose, play, pull, seed) = (each(1, 4), each(4.0, 24.0), each(0.6, 1.5), each(0..3))
  var bench = Bench(front, seed, pull, disorder: 2.0 / pull)
  bench.repairs_to_n = rough_repair_n
  var rng = random.new(seed), spokes = all_spokes(32)
  rng.shuffle(edit spokes)
  for spoke in spokes[..loose] { bench.unscrew(spoke, play) }
  var mechanic = Mechanic(front, bench)
  expect mechanic.finish() == :passed

  estimate = mechanic.truing.estimate
  for (side, sideways_mm) in [(Side.left, -0.14), (Side.right, 0.1)] {
    expect is_near(estimate.movement(side, 0).sideways_mm, sideways_mm * pull)
    expect is_near(estimate.movement(side, 0).roundness_mm, -0.03 * pull)
    expect is_near(F64(estimate.tension_per_turn(side, front)), 50.0 * pull)
  }
}

test "a rim with a sharp kink is to be replaced" {
  (kink_mm, reason) = each((0.7, Reason.no_safe_turn_helps), (5.0, Reason.turns_stopped_helping))
  var mechanic = Mechanic(front, Bench(front, seed: 1, pull: 1.0, disorder: 1.0))
  mechanic.wheel.points[9].sideways_mm += kink_mm
  expect mechanic.finish() == :replace_rim(reason)
}

test "a mistyped reading doesn't cost a sound wheel its rim" {
  var mechanic = Mechanic(front, Bench(front, each(0..5), pull: 1.0, disorder: 3.0))
  mechanic.step()
  mechanic.wheel.adjust(mechanic.truing.task.adjustments)
  var mistyped = mechanic.measure()
  mistyped[5].sideways_mm *= 10
  mechanic.send(mistyped)
  expect mechanic.verdict is none and mechanic.finish() == :passed
}

test "a first round that's made backward doesn't cost a sound wheel its rim" {
  var mechanic = Mechanic(front, Bench(front, each(0..10), pull: 1.0, disorder: 3.0))
  mechanic.step()
  for it in mechanic.truing.task.adjustments {
    mechanic.wheel.turn(it.spoke, F64(-it.quarter_turns))
  }

  mechanic.send(mechanic.measure())
  Truing { task, rounds, estimate, .. } = mechanic.truing
  expect task.check_direction and rounds == 0 and estimate == Estimate(front)
  expect mechanic.finish() == :passed
}

// Returns whether tightening a spoke is believed to pull the rim to that spoke's side, and in.
fn knows_directions(mechanic: Mechanic<Bench>) -> Bool {
  Summary { left_spoke, right_spoke } = mechanic.truing.estimate.summary(mechanic.wheel_type)
  left_spoke.sideways_mm[0] < 0 < right_spoke.sideways_mm[0]
    and left_spoke.roundness_mm[0] < 0
    and right_spoke.roundness_mm[0] < 0
}

test "a spoke that breaks or slips in the first round doesn't cost a sound wheel its rim" {
  slips_to = each(0.0, 300.0)
  var mechanic = Mechanic(front_36, Bench.exact(front_36))
  mechanic.wheel.turn(1, 8.0)
  mechanic.step()
  expect mechanic.truing.task.adjustments.map(it => (it.spoke, it.quarter_turns))
    == [(1, -2), (2, 2), (3, -2), (4, -2)]

  mechanic.step_with(it => it.wheel.mend(36, slips_to))
  expect mechanic.verdict is none and knows_directions(mechanic)
  if slips_to == 0.0 {
    expect mechanic.truing.task.repair == [36]
    mechanic.step()
    expect mechanic.verdict is none
  }

  expect mechanic.finish() == :passed
}

// Does a whole job, in which `slip` happens once, before the measuring at this step. The wheel has
// to pass, and no turn may ever be believed to work backward.
fn expect_slip_is_harmless(
  wheel_type: WheelType,
  take bench: Bench,
  step: Int,
  slip: fn(edit Bench),
) {
  var mechanic = Mechanic(wheel_type, bench)
  verdict = mechanic.finish_with(most_steps: 40, it => {
    expect knows_directions(it)
    if it.steps + 1 == step { slip(edit it.wheel) }
  })

  expect verdict == :passed and knows_directions(mechanic)
}

// The spoke may be a turned one, another in the arc, or one that isn't measured at all.
test "whichever spoke goes slack, and however far, no turn is believed to work backward" {
  (spoke, lost_n, step) = (each(1..=20), each(100.0, 200.0, 400.0, 700.0, 2000.0), each(2, 3))
  wheel_type = WheelType { ..front, spokes: 20 }
  var bench = Bench(wheel_type, seed: spoke, pull: 1.0, disorder: 1.0)
  bench.turn(each(1, 2), 8.0)
  expect_slip_is_harmless(wheel_type, bench, step, it => it.slip(spoke, lost_n))
}

test "whichever spoke of an elastic rim goes slack, no turn is believed to work backward" {
  (spoke, slips_to) = (each(1..=36), each(0.0, 300.0))
  var bench = Bench.exact(front_36, neighbors: elastic_rim)
  bench.turn(1, 8.0)
  expect_slip_is_harmless(front_36, bench, step: 2, it => it.mend(spoke, slips_to))
}

test "a spoke that slips at every round is never taken for turns that work backward" {
  (spoke, lost_n) = (each(1..=32), each(50.0, 100.0, 150.0, 400.0))
  var mechanic = Mechanic(front, Bench(front, seed: spoke, pull: 1.0, disorder: 1.0))
  mechanic.wheel.turn(1, each(4.0, 8.0))
  while mechanic.verdict is none and mechanic.truing.rounds < 6 {
    mechanic.step_with(it => {
      if not it.truing.task.adjustments.is_empty() { it.wheel.slip(spoke, lost_n) }
    })

    expect knows_directions(mechanic)
  }
}

test "losing over 120 N at the end of an arc leaves the estimate alone, and gets a full set" {
  (tension, has_slipped) = each((880, false), (879, true))
  var truing = Truing(front)
  expect truing.submit(with_tensions(front, [(5, 600)]), front) is none
  after = with_tensions(front, [(5, 700), (10, tension)])
  expect truing.submit(truing.task.measure.map(spoke => after[spoke - 1]), front) is none
  expect (truing.estimate.sideways == Estimate(front).sideways) == has_slipped
  expect (truing.task == measure_all(32)) == has_slipped and truing.rounds == 1
}

// So the tests of slips can't be met by never learning a direction.
test "a wheel whose sideways gauge reads the other way around still passes" {
  var mechanic = Mechanic(front, Bench(front, each(0..10), pull: 1.0, disorder: 3.0))
  mechanic.wheel.sideways_sign = -1.0
  expect mechanic.finish() == :passed
  expect mechanic.truing.estimate.movement(:right, 0).sideways_mm < 0.0
}

test "a rim isn't condemned on a guess that a quarter turn is too coarse" {
  coarse = WheelType { ..front, quarter_turn: QuarterTurn { sideways_mm: 1, roundness_mm: 0.3 } }
  var truing = Truing(coarse), readings = perfect(coarse)
  readings[0].sideways_mm = 0.51
  expect truing.submit(readings, coarse) is none and not truing.task.adjustments.is_empty()
}

test "a rim isn't condemned on a coarse guess because slips spoiled its first two rounds" {
  coarse = WheelType { ..front, quarter_turn: QuarterTurn { sideways_mm: 3, roundness_mm: 1 } }
  var mechanic = Mechanic(coarse, Bench.exact(coarse))
  mechanic.wheel.turn(1, 3.0)
  mechanic.wheel.turn(2, -3.0)
  mechanic.step()
  mechanic.measures_all = true
  for spoke in [16, 19] { mechanic.step_with(it => it.wheel.turn(spoke, -3.0)) }
  mechanic.measures_all = false
  expect mechanic.verdict is none and mechanic.finish() == :passed
}

// Returns whether the wheel has passed, and was never bent over 4 mm more than it started.
fn is_unharmed(mechanic: Mechanic<Bench>) -> Bool {
  runouts_mm = mechanic.wheel.runouts_mm
  mechanic.verdict == :passed and runouts_mm.all(mm => mm - runouts_mm[0] <= 4.0)
}

// Does the jobs on 100 noisy wheels with elastic rims.
fn noisy_jobs(wheel_type: WheelType, pull: F64, sideways_sign: F64 = 1.0) -> List<Mechanic<Bench>> {
  List.filled_by(100, seed => {
    var bench = Bench(wheel_type, seed, pull, disorder: 1.5 / pull, neighbors: elastic_rim)
    bench.sideways_sign = sideways_sign
    var mechanic = Mechanic(wheel_type, bench)
    _ = mechanic.finish()
    mechanic
  })
}

test "ordinary elastic rims all pass, most of them within seven steps" {
  jobs = noisy_jobs(front_36, pull: 1.0)
  expect jobs.all(is_unharmed) and jobs.count(it => it.steps <= 7) > 50
}

test "an elastic rim passes, though its first round is skipped and that isn't reported" {
  var mechanic = Mechanic(front_36, Bench.exact(front_36, neighbors: elastic_rim))
  for (spoke, quarters) in each([(1, 6.0), (7, 4.0)], [(1, 4.0), (5, -6.0)]) {
    mechanic.wheel.turn(spoke, quarters)
  }

  mechanic.step()
  mechanic.send(mechanic.measure())
  expect mechanic.finish(most_steps: 25) == :passed
  expect is_near(mechanic.truing.estimate.movement(:right, 0).sideways_mm, 0.1)
}

test "an elastic rim passes, though a turn does five times as much as its type guesses" {
  var mechanic = Mechanic(low_guess, Bench.exact(low_guess, pull: 2.0, neighbors: elastic_rim))
  mechanic.wheel.turn(1, 4.0)
  expect mechanic.finish(most_steps: 15) == :passed
  expect is_near(mechanic.truing.estimate.movement(:right, 0).sideways_mm, 0.2)
}

test "noisy elastic rims pass unharmed, though a turn does five times what their type guesses" {
  expect noisy_jobs(low_guess, pull: 2.0).count(is_unharmed) >= 95
}

test "an elastic rim passes unharmed, though its sideways gauge reads the other way" {
  (neighbors, first_quarters, second_quarters) =
    each((elastic_rim, 8.0, 0.0), (elastic_rim, 3.0, -3.0), (lopsided_rim, 8.0, 0.0))

  var bench = Bench.exact(front_36, pull: 1.0, neighbors)
  bench.sideways_sign = -1.0
  bench.turn(1, first_quarters)
  bench.turn(2, second_quarters)
  var mechanic = Mechanic(front_36, bench)
  expect mechanic.finish(most_steps: 20) == :passed
  expect mechanic.wheel.runouts_mm.all(mm => mm <= 4.0)
}

test "noisy elastic rims pass unharmed, though their sideways gauges read the other way" {
  expect noisy_jobs(front_36, pull: 1.0, sideways_sign: -1.0).count(is_unharmed) >= 95
}

test "whichever way its gauges read, any size and kind of sound wheel passes unharmed" {
  wheel_type = WheelType { ..front, spokes: each(12, 20, 28, 36, 48) }
  (neighbors, seed) = (each(stiff_rim, elastic_rim, lopsided_rim), each(0..5))
  var bench = Bench(wheel_type, seed, pull: 1.0, disorder: 2.5, neighbors)
  bench.sideways_sign = each(1.0, -1.0)
  bench.roundness_sign = each(1.0, -1.0)
  var mechanic = Mechanic(wheel_type, bench)
  expect mechanic.finish(most_steps: 40) == :passed and is_unharmed(mechanic)
}

test "a straight rim with a tight tolerance isn't replaced for one side's slack spokes" {
  tight = WheelType { ..front, sideways_tolerance_mm: 0.2 }
  var mechanic = Mechanic(tight, Bench.exact(tight))
  mechanic.wheel.set_tensions(790.0, 1180.0)
  expect mechanic.finish() == :passed
}

test "a straight rim that turns move a long way isn't replaced for six slack spokes" {
  var mechanic = Mechanic(coarse_and_tight, Bench.exact(coarse_and_tight, pull: 2.0))
  for spoke in [1, 7, 13, 19, 25, 31] { mechanic.wheel.points[spoke - 1].tension_n = 890.0 }
  expect mechanic.finish() == :passed
}

test "a straight rim passes, whichever evenly spaced spokes are just outside their limits" {
  wheel_type = WheelType { ..coarse_and_tight, spokes: each(24, 36, 48) }
  (first, apart, tension_n) = (each(0, 1), each(2, 3, 4, 6), each(890.0, 1110.0))
  var mechanic = Mechanic(wheel_type, Bench.exact(wheel_type, pull: 2.0))
  for at in first..wheel_type.spokes by apart { mechanic.wheel.points[at].tension_n = tension_n }
  expect mechanic.finish() == :passed
}

test "a straight rear wheel that's evenly tensioned passes" {
  var mechanic = Mechanic(dished, Bench.exact(dished))
  expect mechanic.finish() == :passed
}

test "a straight rear wheel passes from any even tension, with or without noise" {
  (left_min, right_min, width) = each((600, 1000, 300), (500, 1100, 300), (700, 1100, 200))
  wheel_type = WheelType {
    ..front,
    spokes: each(32, 36),
    left_tension_n: Limits { min: left_min, max: left_min + width },
    right_tension_n: Limits { min: right_min, max: right_min + width },
  }

  (tension_n, is_noisy) = (50 * each(10..=24), each(false, true))
  var bench = if is_noisy {
    Bench(wheel_type, seed: tension_n, pull: 1.0, disorder: 0.0)
  } else {
    Bench.exact(wheel_type)
  }

  bench.set_tensions(F64(tension_n), F64(tension_n))
  var mechanic = Mechanic(wheel_type, bench)
  expect mechanic.finish(most_rounds: 100) == :passed
}

// Each baseline is how many rounds the 40 wheels took in all, back when a job got no fresh starts
// and only a lower cost counted as progress. They may now take a tenth more.
test "patience with awkward wheels doesn't slow down ordinary ones" {
  (disorder, baseline_rounds) = each((1.5, 124), (3.0, 312))
  var rounds = 0
  for seed in 0..40 {
    var mechanic = Mechanic(front, Bench(front, seed, pull: 1.0, disorder))
    expect mechanic.finish() == :passed
    rounds += mechanic.truing.rounds
  }

  expect rounds <= baseline_rounds + baseline_rounds / 10
}

test "a tension guess that's five times too high is corrected, unless the nipples are stripped" {
  var mechanic = Mechanic(high_tension_guess, Bench.exact(high_tension_guess))
  mechanic.wheel.turn(1, 3.0)
  mechanic.wheel.turn(2, -3.0)
  mechanic.step()

  (turns, are_stripped) = (copy mechanic.truing.task.adjustments, each(false, true))
  if are_stripped { mechanic.send(mechanic.measure()) } else { mechanic.step() }
  expect mechanic.verdict is none
  estimate = mechanic.truing.estimate
  learned = Side.all.map(side => estimate.tension_per_turn(side, high_tension_guess))
  if are_stripped {
    expect learned == [250, 250]
  } else {
    expect turns.all(it => 63 <= learned[Int(side_of(it.spoke))] <= 125)
    expect mechanic.finish() == :passed
  }
}

test "a sound wheel passes, though its type's tension guess is far too high" {
  var mechanic = Mechanic(high_tension_guess, Bench.exact(high_tension_guess))
  var rng = random.new(each(0..30))
  for spoke in 1..=32 { mechanic.wheel.turn(spoke, 1.5 * rng.normal()) }
  expect mechanic.finish() == :passed
}

fn turns_on_all(count: SpokeCount, quarter_turns: QuarterTurns) -> Feedback {
  Feedback { made: all_spokes(count).map(spoke => MadeTurn { spoke, quarter_turns }) }
}

test "a straight rim isn't replaced while its spokes come back from all being loosened" {
  wheel_type = WheelType { ..front, spokes: 40 }
  readings = perfect(wheel_type)
    .map(it => Reading { ..it, tension_n: if it.spoke == 5 { 790 } else { 950 } })

  var mechanic = Mechanic(wheel_type, Dummy { readings, response: :own_tension_only(50) })
  mechanic.step()
  for edit it in mechanic.wheel.readings { it.tension_n -= 200 }
  mechanic.send(mechanic.wheel.readings, turns_on_all(40, -4))
  expect mechanic.finish() == :passed
}

test "a sound wheel passes, whenever it's set back, and whether or not that's reported" {
  (quarters, is_reported, seed) = (each(-4, 4), each(true, false), each(0..2))
  setbacks: List<Int> = each([2], [3], [2, 12], [2, 17])
  wheel_type = WheelType { ..front, spokes: 48 }
  var mechanic = Mechanic(wheel_type, Bench(wheel_type, seed, pull: 1.0, disorder: 0.0))
  start_n = 1000.0 + 25.0 * F64(quarters)
  mechanic.wheel.set_tensions(start_n, start_n)
  for spoke in [5, 20, 35] { mechanic.wheel.turn(spoke, F64(quarters)) }

  // At each of these steps, every spoke is turned in place of the adjustments.
  feedback = turns_on_all(48, if is_reported { quarters } else { 0 })
  for step in setbacks {
    while mechanic.steps + 1 < step { mechanic.step() }
    for spoke in 1..=48 { mechanic.wheel.turn(spoke, F64(quarters)) }
    mechanic.send(mechanic.wheel.measure_all(), feedback)
  }

  expect mechanic.verdict is none and mechanic.finish() == :passed
}

const most_steps_when_bent = 34

test "a bent rim is given up in good time" {
  var bench = Bench.exact(front)
  for (spoke, mm) in [(32, 2.0), (1, 4.0), (2, 2.0)] { bench.points[spoke - 1].sideways_mm = mm }
  var mechanic = Mechanic(front, bench)
  expect mechanic.finish(most_steps: most_steps_when_bent) is :replace_rim(_)
}

test "a rim that no turn changes is given up after ten rounds" {
  var mechanic = Mechanic(front, Bench.exact(front, pull: 0.0))
  mechanic.wheel.points[0].sideways_mm = 3.0
  expect mechanic.finish() is :replace_rim(_) and mechanic.steps == 13
}

test "a job ends even if its wheel is set back over and over" {
  var mechanic = Mechanic(front, Bench.exact(front))
  mechanic.wheel.points[0].sideways_mm = 1.0
  between = each(1, 2, 5, 11, 14)

  // Each of its three starts may take as long as a bent rim's job.
  most_steps = 3 * most_steps_when_bent
  verdict = mechanic.finish_with(most_rounds: most_steps, most_steps, it => {
    if (it.steps + 1) % between == 0 { it.wheel.set_tensions(700.0, 700.0) }
  })

  expect verdict is :replace_rim(_)
}

// A wheel that's waiting for its one slack spoke to be tightened.
fn with_slack_spoke(spoke: Spoke) -> Truing {
  var truing = Truing(front), readings = perfect(front)
  readings[spoke - 1].tension_n = 790
  expect truing.submit(readings, front) is none
  expect truing.task.adjustments.any(adjustment => adjustment.spoke == spoke)
  truing
}

test "a straight wheel passes on its first readings, in any order" {
  var truing = Truing(front)
  expect truing.submit(perfect(front).reversed(), front) == :passed
}

test "a perfect arc doesn't pass a wheel, and nor do all of its spokes but one" {
  var truing = with_slack_spoke(1)
  expect truing.task.measure.has(32) and truing.task.measure.has(2)
  spokes = each(truing.task.measure, measure_all(32).measure.filter(spoke => spoke != 16))
  expect truing.submit(spokes.map(spoke => perfect(front)[spoke - 1]), front) is none
  expect truing.task == measure_all(32)
  expect truing.submit(perfect(front), front) == :passed
}

test "an arc replaces its own spokes' readings, and no others" {
  var truing = with_slack_spoke(1)
  (asked, before) = (copy truing.task.measure, copy truing.latest)
  sent = asked.reversed().map(spoke => Reading { ..before[spoke - 1], tension_n: 900 + spoke })
  expect asked.size < 32 and truing.submit(sent, front) is none
  for spoke in 1..=32 {
    tension = if asked.has(spoke) { 900 + spoke } else { before[spoke - 1].tension_n }
    expect truing.latest[spoke - 1] == Reading { ..before[spoke - 1], tension_n: tension }
  }
}

test "a full set may stand in for an arc" {
  var truing = with_slack_spoke(32)
  expect truing.submit(perfect(front), front) == :passed
}

test "readings have to cover the task, once for each spoke" {
  var truing = with_slack_spoke(1)
  all = perfect(front)
  expect truing.submit(all[..31], front) fails :not_measured(32)
  expect truing.submit([], front) fails :not_measured(_)
  expect truing.submit(all[..31] + [all[4]], front) fails :measured_twice(5)
  expect truing.submit(all + [Reading { ..all[0], spoke: 33 }], front) fails :no_such_spoke(33)
  expect truing == with_slack_spoke(1)
}

test "the work ends even if the readings never change" (changes: List<Reading>) {
  var readings = perfect(demo)
  for change in changes {
    spoke = change.spoke % 8 + 1
    readings[spoke - 1] = Reading { ..change, spoke }
  }

  var mechanic = Mechanic(demo, unchanging(readings))
  _ = mechanic.finish(most_rounds: 15)
}

test "slow but steady progress on a large wheel isn't given up on" {
  wheel_type = WheelType { ..front, spokes: 144, quarter_turn: QuarterTurn { tension_n: 15 } }
  readings = perfect(wheel_type).map(it => Reading { ..it, tension_n: 100 })
  var mechanic = Mechanic(wheel_type, Dummy { readings, response: :own_tension_only(15) })
  mechanic.measures_all = true
  while mechanic.truing.rounds <= patience { mechanic.step() }
  expect mechanic.verdict is none
}

type SmallCount = SpokeCount where it <= 20
type Script = List<Reading> where 1 <= it.size <= 24

test "any wheel type and any readings lead to a verdict, by tasks that keep the rules" (
  spokes: SmallCount,
  left: Limits,
  right: Limits,
  tolerance: Tolerance,
  guess: QuarterTurn,
  script: Script,
) {
  wheel_type = WheelType {
    name: "Any",
    spokes,
    sideways_tolerance_mm: tolerance,
    roundness_tolerance_mm: tolerance,
    left_tension_n: left,
    right_tension_n: right,
    quarter_turn: guess,
  }

  // Steps that look backward aren't rounds, and could go on forever, so the script stands still
  // after twenty of them. Each round or backward step may be followed by a full set.
  var mechanic = Mechanic(wheel_type, Scripted { script }), backward_steps = 0
  _ = mechanic.finish_with(most_rounds: 200, most_steps: 500, it => {
    if it.truing.task.check_direction { backward_steps += 1 }
    it.wheel.stands_still = backward_steps >= 20
    expect backward_steps <= 20 + spokes
  })
}

test "a wheel that never improves gets a full set every five rounds, and is given up after ten" {
  var mechanic = Mechanic(front, unchanging(with_tensions(front, [(1, 100)])))
  var full_sets_after = List<Int>()
  verdict = mechanic.finish_with(it => {
    if it.truing.task.adjustments.is_empty() { full_sets_after.push(it.truing.rounds) }
  })

  expect verdict == :replace_rim(:turns_stopped_helping) and full_sets_after == [0, 5, 10]
}

test "a repair starts the ten rounds again, and keeps what has been learned" {
  rounds_at_repair = each(0, 3, 10)
  var mechanic = Mechanic(front, unchanging(with_tensions(front, [(1, 100)])))
  while mechanic.truing.rounds < rounds_at_repair { mechanic.step() }

  learned = copy mechanic.truing.estimate
  mechanic.measures_all = true
  mechanic.send(mechanic.measure(), Feedback { repaired: [20] })
  expect mechanic.truing.rounds == rounds_at_repair and mechanic.truing.estimate == learned
  _ = mechanic.finish(most_rounds: rounds_at_repair + 9)
  expect mechanic.truing.rounds == rounds_at_repair + 10
}

test "room for a turn is judged by what has been learned, however the job is given up" {
  // By the guess, spoke 5 would still have room to be loosened at 1,020 N.
  var truing = Truing(narrow)
  expect truing.submit(wobbly(narrow, [(5, 965)]), narrow) is none
  expect truing.task.adjustments.map(it => it.turn()) == [Turn { spoke: 5, quarter_turns: 1 }]

  // It's given up either for want of a safe turn, or because the turns have stopped helping.
  truing.best = Milestone { round: 0, cost: 0.0, newtons_outside: 0.0, fresh_starts: 2 }
  truing.rounds = each(0, patience)
  expect truing.submit(wobbly(narrow, [(5, 1020)]), narrow) == :check_spokes(:no_room_to_turn)
}

test "a loose spoke is reported before a want of room" {
  // The type's guess fits its limits, but the wheel has turned out to be far stiffer.
  var truing = Truing(front)
  truing.estimate.tension.means = [1201.0, 1201.0]
  expect truing.submit(with_tensions(front, [(7, 0)]), front) is none and truing.task.repair == [7]
  expect truing.submit(with_tensions(front, [(7, 0)]), front) == :check_spokes(:loose_spokes)
}

test "a rim that's one safe quarter turn from passing isn't replaced" {
  var readings = perfect(front)
  readings[0].sideways_mm = 0.55
  var mechanic = Mechanic(front, Dummy { readings, response: :as_guessed(front) })
  expect mechanic.finish() == :passed
}

// Tries every round that a mechanic could be given: up to a whole turn each way, on each of four
// neighboring spokes. A round that ends with every tension within its limits is a safe one.
fn has_passing_round(readings: [Reading], estimate: Estimate, wheel_type: WheelType) -> Bool {
  for first in 0..wheel_type.spokes {
    for code in 0..9 * 9 * 9 * 9 {
      turns = List.filled_by(4, i => {
        Turn { spoke: (first + i) % wheel_type.spokes + 1, quarter_turns: code / 9.pow(i) % 9 - 4 }
      })

      if meets_standard(after_turns(readings, turns, estimate, wheel_type), wheel_type) {
        return true
      }
    }
  }

  false
}

// Both gauges and the tensions are scattered over a little more than what's allowed.
fn borderline(wheel_type: WheelType, seed: Int) -> List<Reading> {
  var rng = random.new(seed)
  perfect(wheel_type).map(reading => Reading {
    spoke: reading.spoke,
    sideways_mm: to_mm(1.6 * rng.float() * F64(wheel_type.sideways_tolerance_mm)),
    roundness_mm: to_mm(1.3 * rng.float() * F64(wheel_type.roundness_tolerance_mm)),
    tension_n: reading.tension_n - 220 + rng.below(441),
  })
}

test "no rim is replaced for want of a safe turn, if some round is predicted to pass it" {
  (wheel_type, seed) = (
    each(demo, WheelType {
      ..rear,
      spokes: 10,
      sideways_tolerance_mm: 1.5,
      roundness_tolerance_mm: 1,
    }),
    each(0..12),
  )

  readings = borderline(wheel_type, seed)
  var mechanic = Mechanic(wheel_type, Dummy { readings, response: :as_guessed(wheel_type) })
  verdict = mechanic.finish()

  // This leaves the gauges' last digit for rounding.
  strict = WheelType {
    ..wheel_type,
    sideways_tolerance_mm: wheel_type.sideways_tolerance_mm - 0.001,
    roundness_tolerance_mm: wheel_type.roundness_tolerance_mm - 0.001,
  }

  if verdict is :replace_rim(:no_safe_turn_helps) {
    expect not has_passing_round(mechanic.truing.latest, mechanic.truing.estimate, strict)
  }
}
